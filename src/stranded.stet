// Finds the stranded paragraphs of a story. They're worked out from the drafts at each look, so
// they include what a former holder writes later, and no crash can leave them unrecorded.
import error
import ./draft { Draft }
import ./paragraphs { Paragraph, Sieve, split }
import ./roster { Roster, Turn }
import ./story { Story }

pub data Stranded { turn: Turn, author: Text, paragraph: Paragraph }

// `found` is in order of turn, and has a paragraph once for each copy of it. `problems` has a
// message for each turn that couldn't be read.
pub data Findings { found: List<Stranded>, problems: List<Text> }

pub fn find(story: Story, roster: Roster) -> Findings {
  current = story.text()
  var sieve = Sieve.new(split(current), split(holders_draft(story, roster)))
  var findings = Findings { found: [], problems: [] }
  for turn in reverse 1..=roster.last_turn() {
    findings.found.append(sift(Draft.of(story, turn), current, edit sieve) catch e {
      findings.problems.push("turn {turn}: {e}")
      continue
    })
  }

  findings.found.sort_by(stranded => stranded.turn)
  findings
}

// If it can't be read, more paragraphs count as stranded, and `find` reports it with its turn.
fn holders_draft(story: Story, roster: Roster) -> List<u8> {
  holder = roster.holder() else return []
  (Draft.of(story, holder.turn).text() else []) catch _ { [] }
}

fn sift(draft: Draft, current: [u8], edit sieve: Sieve) -> List<Stranded> {
  author = draft.author() else return []  // No editor was started in this turn.
  written = draft.versions().flat_map(text => split(text))
  sieve.sift(split(draft.base(current)), written, draft.reviewed()).map(paragraph => {
    Stranded { turn: draft.turn, author: author.name, paragraph }
  })
}

// Marks the paragraphs that have these labels as reviewed. It marks none if any label is unknown.
pub fn dismiss(story: Story, roster: Roster, labels: [Text]) {
  found = find(story, roster).found.group_by(stranded => paragraphs.label(stranded.paragraph))
  if labels.first_where(label => not found.has(label)) is some(unknown) {
    fail error.other("{story.name} has no stranded paragraph {unknown}")
  }

  // The earliest turn goes last, so that a dismissal that's cut short leaves the right author
  // shown.
  for label in labels {
    for stranded in reverse found[label] {
      Draft.of(story, stranded.turn).mark_reviewed(stranded.paragraph)
    }
  }
}
