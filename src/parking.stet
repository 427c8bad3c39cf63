// Sets a draft aside for an edit of the saved story, and gives it back to the next ordinary edit.
//
// The roster says which drafts are parked. That only changes in the entry that makes a new draft
// the one to carry, so no crash can leave a draft in both places, or in neither.
import ./carry { Carried }
import ./draft { Draft }
import ./merge { Merged, merge }
import ./opening { Opening }
import ./paragraphs { Paragraph, split_skipping_bom, without }
import ./parcel
import ./repeats { LeftOut }
import ./roster { Parked, Roster, Turn }
import ./story { Story }
import ./tally { Tally }
import ./tracing { Trace, is_obstructed, trace_all }
import ./versions { settle_before }

// `carried` is what turn `by` would have started from, and `current` is the story's text.
pub fn park(
  story: Story,
  roster: Roster,
  by: Turn,
  take carried: Carried,
  current: [u8],
) -> Opening {
  claim if succeeds { result.text is none and result.resumes.is_empty() }

  // Just what would have been carried is parked, with its warning, and only once it's stored.
  claim if succeeds {
    if carried is :unsaved(text, caveats) {
      result.parks is some(parked)
        and parked.turn == roster.draft_to_carry
        and parked.is_unchecked == caveats.has(:unchecked)
        and any parcel.store(former, number, stored, base) returned _ {
          former.turn == parked.turn and number == parked.by and stored == text and base == current
        }
    } else {
      result.parks is none
    }
  }

  // A turn that can't be read mustn't hold up a correction.
  if not roster.parked.is_empty() {
    settle_before(story, roster, by, current) catch _ {}
  }

  :unsaved(text, caveats) = carried else return Opening.of(carried)
  turn = roster.draft_to_carry else panic("a draft was carried")
  former = Draft.open_existing(story, turn)
  parcel.store(former, by, text, current)
  parks = Parked {
    turn,
    name: former.owner().name,
    by,
    is_unchecked: caveats.has(:unchecked),
    opened_before: roster.opened,
  }

  Opening.parking(parks)
}

// Merges the parked drafts into what the turn would otherwise start from. As with a carried draft,
// one that can't be read doesn't hold up the takeover.
pub fn resume(story: Story, roster: Roster, take carried: Carried, current: [u8]) -> Opening {
  // A draft only leaves the list if it has been read and merged.
  claim every turn in result.resumes {
    any tracing.read_parked(_, parked) returned stored {
      parked.turn == turn and any merge(history, _, _) returned _ { history.stored == stored }
    }
  }

  // It only stays if it or a later turn is missing or can't be read, and its warning isn't lost.
  claim every parked in roster.parked { is_obstructed(parked) or is_resumed(parked, result) }

  // It's merged with what the turns after it were found to have done, and the story as it is now.
  claim before merge(history, text, _) {
    text == current and any trace_all(_, traced, _) returned traces {
      traced == roster and any found in traces { found.past == :known(history) }
    }
  }

  claim result.parks is none
  claim if not result.resumes.is_empty() {
    result.caveats.has(:resumed)
      and result.text is some(text)
      and last merge returned merged
      and merged.text == text
  }

  claim if result.resumes.is_empty() {
    if old carried is :unsaved(text, _) { result.text == text } else { result.text is none }
  }

  var opening = Opening.of(carried), losses = Losses {}
  traces = trace_all(story, roster, current)
  for at, Trace { parked, past } in reverse traces {
    invariant every done in at..traces.size {
      traces[done].past is :unknown(_) or is_resumed(traces[done].parked, opening)
    }

    match past {
      :unknown(why) => opening.leave_parked(parked, why)
      :known(history) => {
        merged = merge(history, current, opening.text_or(current))
        losses.add(parked.turn, merged)
        opening.resume(parked, merged.text)
      }
    }
  }

  if not opening.resumes.is_empty() {
    count = losses.count(split_skipping_bom(opening.text_or(current)))
    opening.report_left_out(count, losses.left_out(split_skipping_bom(current)))
  }

  opening
}

spec fn is_resumed(parked: Parked, opening: Opening) -> Bool {
  opening.resumes.has(parked.turn) and (not parked.is_unchecked or opening.caveats.has(:unchecked))
}

// What the resumed drafts may have lost. Their new paragraphs are only looked for at the end, since
// another draft may bring the same words.
type Losses { offered: Set<Paragraph> = Set(), repeats: List<(Turn, Paragraph)> = [] }

fn Losses.add(edit self, turn: Turn, merged: Merged) {
  @offered.add_all(merged.offered)
  for paragraph in merged.lost_repeats { @repeats.push((turn, paragraph)) }
}

// `text` is the new draft. The same words count once.
fn Losses.count(self, text: [Paragraph]) -> Int {
  var lost = Set.of(without(@offered.keys(), text))
  for (_, paragraph) in @repeats { lost.add(paragraph) }
  lost.size
}

fn Losses.left_out(self, in_story: [Paragraph]) -> List<LeftOut> {
  has = Tally.of(in_story)
  @repeats.map(((turn, paragraph)) => LeftOut { turn, paragraph, in_story: has.count(paragraph) })
}
