// Sets a draft aside for an edit of the saved story, and gives it back to the next ordinary edit.
//
// The roster says which drafts are parked. That only changes in the entry that makes a new draft
// the one to carry, so no crash can leave a draft in both places, or in neither.
import ./carry { Carried }
import ./draft { Draft }
import ./history { History }
import ./merge { Merged, merge }
import ./opening { Opening }
import ./paragraphs { Paragraph, split_skipping_bom, without }
import ./parcel { Parcel }
import ./repeats { LeftOut }
import ./roster { Parked, Roster, Turn }
import ./story { Story }
import ./tally { Tally }
import ./versions { Versions, check_none_deleted, settle_before }

// `carried` is what turn `by` would have started from, and `current` is the story's text.
pub fn park(
  story: Story,
  roster: Roster,
  by: Turn,
  take carried: Carried,
  current: [u8],
) -> Opening {
  claim if succeeds { result.text is none and result.resumes.is_empty() }

  // Just what would have been carried is parked, with its warning, and only once it's stored.
  claim if succeeds {
    if carried is :unsaved(text, caveats) {
      result.parks is some(parked)
        and parked.turn == roster.draft_to_carry
        and parked.is_unchecked == caveats.has(:unchecked)
        and any parcel.store(former, number, stored, base) returned _ {
          former.turn == parked.turn and number == parked.by and stored == text and base == current
        }
    } else {
      result.parks is none
    }
  }

  // A turn that can't be read mustn't hold up a correction.
  if not roster.parked.is_empty() {
    settle_before(story, roster, by, current) catch _ {}
  }

  :unsaved(text, caveats) = carried else return Opening.of(carried)
  turn = roster.draft_to_carry else panic("a draft was carried")
  former = former_draft(story, turn)
  parcel.store(former, by, text, current)
  parks = Parked {
    turn,
    name: former.owner().name,
    by,
    is_unchecked: caveats.has(:unchecked),
    opened_before: roster.opened,
  }

  Opening.parking(parks)
}

// Merges the parked drafts into what the turn would otherwise start from. As with a carried draft,
// one that can't be read doesn't hold up the takeover.
pub fn resume(story: Story, roster: Roster, take carried: Carried, current: [u8]) -> Opening {
  // A draft only leaves the list if it has been read and merged.
  claim every turn in result.resumes {
    any read_parked(_, parked) returned stored {
      parked.turn == turn and any merge(history, _, _) returned _ { history.stored == stored }
    }
  }

  // It only stays if it or a later turn is missing or can't be read, and its warning isn't lost.
  claim every parked in roster.parked {
    is_obstructed(parked)
      or (result.resumes.has(parked.turn)
        and (not parked.is_unchecked or result.caveats.has(:unchecked)))
  }

  // It's merged with what the turns after it were found to have done, and the story as it is now.
  claim before merge(history, text, _) {
    text == current and any trace_all(_, traced, _) returned traces {
      traced == roster and any found in traces { found.past == :known(history) }
    }
  }

  claim result.parks is none
  claim if not result.resumes.is_empty() {
    result.caveats.has(:resumed) and last merge returned merged and result.text == merged.text
  }

  claim if result.resumes.is_empty() {
    if old carried is :unsaved(text, _) { result.text == text } else { result.text is none }
  }

  var opening = Opening.of(carried), losses = Losses {}
  for Trace { parked, past } in reverse trace_all(story, roster, current) {
    match past {
      :unknown(why) => opening.leave_parked(parked, why)
      :known(history) => {
        merged = merge(history, current, opening.text_or(current))
        losses.add(parked.turn, merged)
        opening.resume(parked, merged.text)
      }
    }
  }

  if not opening.resumes.is_empty() {
    count = losses.count(split_skipping_bom(opening.text_or(current)))
    opening.report_left_out(count, losses.left_out(split_skipping_bom(current)))
  }

  opening
}

data Trace { parked: Parked, past: Past }

type Past = known(History) | unknown(why: Text)

// Finds every parked draft's history, in one pass over the later turns. A turn that can't be read
// may have published anything, so the drafts from before it have none.
fn trace_all(story: Story, roster: Roster, current: [u8]) -> List<Trace> {
  var traces = roster.parked.map(parked => Trace.begin(story, roster, parked))
  oldest = roster.parked.map(parked => parked.turn).min() else return traces
  var since = Versions.between(story, oldest, roster.last_turn(), current)
  {
    while since.next() is some(version) {
      for edit one in traces { one.add(since.turn, version) }
    }
  } catch e {
    for edit one in traces {
      if one.parked.turn < since.turn { one.past = :unknown("{e}") }
    }
  }

  traces
}

fn Trace.begin(story: Story, roster: Roster, parked: Parked) -> Trace {
  {
    check_none_deleted(story, roster, parked)
    Trace { parked, past: :known(History.new(read_parked(story, parked))) }
  } catch e {
    Trace { parked, past: :unknown("{e}") }
  }
}

// `version` is the story as that turn left it.
fn Trace.add(edit self, turn: Int, version: [Paragraph]) {
  if turn <= @parked.turn { return }
  if edit @past is :known(history) { history.add(version) }
}

// The draft or a later turn was found to be missing or unreadable.
spec fn is_obstructed(parked: Parked) -> Bool {
  read_parked(parked: parked) failed _
    or check_none_deleted(parked: parked) failed _
    or any versions.left_by(_, turn, _) failed _ { turn > parked.turn }
}

fn read_parked(story: Story, parked: Parked) -> Parcel {
  parcel.load(former_draft(story, parked.turn), parked.by)
}

fn former_draft(story: Story, turn: Turn) -> Draft {
  Draft.open(story, turn) else fail story.turns.error("{turn}", :missing)
}

// What the resumed drafts may have lost. Their new paragraphs are only looked for at the end, since
// another draft may bring the same words.
type Losses { offered: Set<Paragraph> = Set(), repeats: List<(Turn, Paragraph)> = [] }

fn Losses.add(edit self, turn: Turn, merged: Merged) {
  @offered.add_all(merged.offered)
  for paragraph in merged.lost_repeats { @repeats.push((turn, paragraph)) }
}

// `text` is the new draft. The same words count once.
fn Losses.count(self, text: [Paragraph]) -> Int {
  var lost = Set.of(without(@offered.keys(), text))
  for (_, paragraph) in @repeats { lost.add(paragraph) }
  lost.size
}

fn Losses.left_out(self, in_story: [Paragraph]) -> List<LeftOut> {
  has = Tally.of(in_story)
  @repeats.map(((turn, paragraph)) => LeftOut { turn, paragraph, in_story: has.count(paragraph) })
}
