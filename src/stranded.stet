// Finds the stranded paragraphs of a story. Most go by their words, and are worked out from the
// drafts at each look. So they include what a former holder writes later, and no crash can leave
// them unrecorded. The exception is a repeat that was left out of a resumed draft, which its words
// wouldn't show. That's on record before the new draft counts as opened (see repeats.stet).
import error
import io
import ./draft { Draft }
import ./paragraphs { Paragraph, split_keeping_bom, split_skipping_bom, without }
import ./repeats
import ./review
import ./roster { Roster, Turn }
import ./sieve { Sieve }
import ./story { Story }
import ./tally { surplus }
import ./typing

pub data Stranded { turn: Turn, author: Text, paragraph: Paragraph }

// `found` is in order of turn, and has a paragraph once for each time it was found. `problems` has
// a message for each turn that couldn't be read.
pub data Findings { found: List<Stranded> = [], problems: List<Text> = [] }

pub fn find(story: Story, roster: Roster) -> Findings {
  // A file that has never been opened costs nothing, however large it is.
  claim if roster.last_turn() == 0 { io.Folder.read never called }

  // All that's found by its words is listed, as the story is now.
  claim if succeeds and roster.last_turn() > 0 {
    any search(_, searched, text) returned (by_words, _) {
      searched == roster
        and Story.text returned text
        and every stranded in by_words.found { result.found.has(stranded) }
        and result.problems.size >= by_words.problems.size
    }
  }

  if roster.last_turn() == 0 { return Findings {} }

  (by_words, repeated) = search(story, roster, story.text())
  var findings = by_words
  for more in reverse repeated {
    findings.found.extend(more.found)
    for problem in more.problems { findings.problems.push_unique(problem) }
  }

  findings.found.sort_by(stranded => stranded.turn)
  findings
}

// Goes through the turns from the latest. Returns what's stranded by its words, and each turn's
// lost repeats.
fn search(story: Story, roster: Roster, current: [u8]) -> (Findings, List<Findings>) {
  // Every turn is looked at, and one that can't be read is reported.
  claim if succeeds {
    every turn in roster.first_turn()..=roster.last_turn() { read_work(turn: turn) called }
  }

  claim if succeeds and result.0.problems.is_empty() { read_work never failed }

  // What was written is listed exactly if it never reached the story, and hasn't been dismissed.
  claim if succeeds { lists_the_stranded(result.0.found, current) }

  held = holders_texts(story, roster)
  var sieve = Sieve.new(split_keeping_bom(current), held.flat_map(text => split_keeping_bom(text)))
  var found = List<Stranded>(), problems = List<Text>(), repeated = List<Findings>()
  for turn in reverse roster.first_turn()..roster.last_turn() + 1 {
    invariant every read_work(_, later, _) returned _ { later >= turn }
    invariant every paragraph: Paragraph {
      sieve.safe.has(paragraph) == is_safe(paragraph, turn, current)
    }

    invariant lists_the_stranded(found, current)

    repeated.push(list_repeats(story, roster, turn, current, held) catch e {
      Findings { problems: ["turn {turn}: {e}"] }
    })

    work = (read_work(story, turn, current) catch e {
      problems.push("turn {turn}: {e}")
      continue
    }) else continue

    sifted = sieve.sift(work.base, work.written, work.reviewed)
    found.append(sifted.map(paragraph => Stranded { turn, author: work.author, paragraph }))
  }

  (Findings { found, problems }, repeated)
}

// The paragraphs of one turn. `base` has those of the story as that turn left it. `written` leaves
// out those that were carried to it, since they belong to the turn that wrote them.
data Work {
  author: Text,
  base: List<Paragraph>,
  written: List<Paragraph>,
  reviewed: List<Paragraph>,
}

// Returns none if no editor was started in that turn.
fn read_work(story: Story, turn: Turn, current: [u8]) -> Work? {
  draft = try Draft.open(story, turn)
  written =
    without(review.all_texts(draft).flat_map(text => split_keeping_bom(text)), draft.carried())
  Work {
    author: draft.owner().name,
    base: split_keeping_bom(draft.base(current)),
    written,
    reviewed: review.reviewed(draft),
  }
}

// The holder's draft as it's written, and as it's typed. If it can't be read, more paragraphs count
// as stranded, and the search reports it with its turn.
fn holders_texts(story: Story, roster: Roster) -> List<List<u8>> {
  holder = roster.holder() else return []
  {
    draft = Draft.open(story, holder.turn) else return []
    typing.present_texts(draft)
  } catch _ {
    []
  }
}

// Lists the repeats that were lost in this turn under their writers. As with any paragraph, that
// leaves out those that have been dismissed, or that the holder is adding in the `held` texts.
fn list_repeats(
  story: Story,
  roster: Roster,
  turn: Turn,
  current: [u8],
  held: [List<u8>],
) -> Findings {
  var found = List<Stranded>()
  for drafted, lost in repeats.lost_in(story, roster, turn, current) {
    being_added =
      held.flat_map(text => surplus(split_skipping_bom(current), split_skipping_bom(text)))
    waiting = without(lost, being_added)
    for writer, written in repeats.by_writer(story, roster, drafted, waiting, current) {
      draft = Draft.open(story, writer) else continue
      for paragraph in without(written, review.reviewed(draft)) {
        found.push(Stranded { turn: writer, author: draft.owner().name, paragraph })
      }
    }
  }

  Findings { found }
}

spec fn lists_the_stranded(found: [Stranded], current: [u8]) -> Bool {
  every stranded: Stranded {
    found.has(stranded)
      == (is_unreviewed(stranded) and not is_safe(stranded.paragraph, stranded.turn, current))
  }
}

// That author wrote it in that turn, and the desk hasn't dismissed it.
spec fn is_unreviewed(stranded: Stranded) -> Bool {
  any read_work(_, turn, _) returned some(work) {
    turn == stranded.turn
      and work.author == stranded.author
      and work.written.has(stranded.paragraph)
      and not work.reviewed.has(stranded.paragraph)
  }
}

// It's in the story or the holder's draft, or was in the story as that turn or a later one left it.
spec fn is_safe(paragraph: Paragraph, turn: Int, current: [u8]) -> Bool {
  split_keeping_bom(current).has(paragraph)
    or (any holders_texts returned texts {
      any text in texts { split_keeping_bom(text).has(paragraph) }
    })
    or (any read_work(_, later, _) returned some(work) {
      later >= turn and work.base.has(paragraph)
    })
}

// Marks the paragraphs that have these labels as reviewed. It marks none if any label is unknown.
pub fn dismiss(story: Story, roster: Roster, labels: [Text]) {
  found = find(story, roster).found.group_by(stranded => paragraphs.label(stranded.paragraph))
  if labels.first_where(label => not found.has(label)) is some(unknown) {
    fail not_stranded(story.name, unknown)
  }

  // The earliest turn goes last, so that a dismissal that's cut short leaves the right author
  // shown.
  for label in labels {
    for stranded in reverse found[label] {
      if Draft.open(story, stranded.turn) is some(draft) {
        review.mark_reviewed(draft, stranded.paragraph)
      }
    }
  }
}

pub fn not_stranded(story_name: Str, label: Str) -> error.Error {
  error.other("{story_name} has no stranded paragraph {label}")
}
