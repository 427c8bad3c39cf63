// Sets a draft aside for an edit of the saved story, and gives it back to the next ordinary edit.
//
// The roster says which drafts are parked. That only changes in the entry that makes a new draft
// the one to carry, so no crash can leave a draft in both places, or in neither.
import ./carry { Carried }
import ./draft { Draft }
import ./merge { merge }
import ./opening { Opening }
import ./paragraphs { Paragraph, split_skipping_bom, without }
import ./parcel { Parcel }
import ./published { Published, check_none_deleted, follow, settle_before }
import ./repeats { LeftOut, not_merged }
import ./roster { Parked, Roster, Turn }
import ./story { Story }
import ./tally { Tally }

// `carried` is what turn `by` would have started from, and `current` is the story's text.
pub fn park(
  story: Story,
  roster: Roster,
  by: Turn,
  take carried: Carried,
  current: [u8],
) -> Opening {
  claim if succeeds { result.text is none and result.resumes.is_empty() }

  // Just what would have been carried is parked, with its warning, and only once it's stored.
  claim if succeeds {
    if carried is :unsaved(text, caveats) {
      result.parks is some(parked)
        and parked.turn == roster.draft_to_carry
        and parked.is_unchecked == caveats.has(:unchecked)
        and any parcel.store(former, number, stored, base) returned _ {
          former.turn == parked.turn and number == parked.by and stored == text and base == current
        }
    } else {
      result.parks is none
    }
  }

  // A turn that can't be read mustn't hold up a correction.
  if not roster.parked.is_empty() {
    settle_before(story, roster, by, current) catch _ {}
  }

  :unsaved(text, caveats) = carried else return Opening.of(carried)
  turn = roster.draft_to_carry else panic("a draft was carried")
  former = former_draft(story, turn)
  parcel.store(former, by, text, current)
  parks = Parked {
    turn,
    name: former.owner().name,
    by,
    is_unchecked: caveats.has(:unchecked),
    opened_before: roster.opened,
  }

  Opening.parking(parks)
}

// Merges the parked drafts into what the turn would otherwise start from. As with a carried draft,
// one that can't be read doesn't hold up the takeover.
pub fn resume(story: Story, roster: Roster, take carried: Carried, current: [u8]) -> Opening {
  // A draft only leaves the list if it has been read and merged.
  claim every turn in result.resumes {
    any read_parked(_, parked) returned stored {
      parked.turn == turn and merge(base: stored.base, draft: stored.text) returned _
    }
  }

  // It only stays if it or a later turn is missing or can't be read, and its warning isn't lost.
  claim every parked in roster.parked {
    read_parked(parked: parked) failed _
      or Published.add_turns_after(turn: parked.turn) failed _
      or check_none_deleted(parked: parked) failed _
      or follow(first: parked.turn + 1) failed _
      or (result.resumes.has(parked.turn)
        and (not parked.is_unchecked or result.caveats.has(:unchecked)))
  }

  // It's merged without its retracted paragraphs, once the turns after it have been read.
  claim before merge(_, _, present, retracted, _) {
    last Published.retracted(current: current, present: present) returned retracted
      and last Published.add_turns_after returned _
  }

  // It's merged with what all of those turns were found to have cut and published.
  claim before merge(base, text, _, _, later) {
    last follow(stored: Parcel { text, base }, last: roster.last_turn() - 1) returned later
  }

  claim result.parks is none
  claim if not result.resumes.is_empty() {
    result.caveats.has(:resumed) and result.text is some(text) and last merge returned text
  }

  claim if result.resumes.is_empty() {
    if old carried is :unsaved(text, _) { result.text == text } else { result.text is none }
  }

  var opening = Opening.of(carried), losses = Losses {}
  var published = Published.new(roster.last_turn())
  for parked in reverse roster.parked {
    (stored, later) = {
      published.add_turns_after(story, parked.turn, current)
      check_none_deleted(story, roster, parked)
      parcel = read_parked(story, parked)
      (parcel, follow(story, parcel, parked.turn + 1, roster.last_turn() - 1, current))
    } catch e {
      opening.leave_parked(parked, "{e}")
      continue
    }

    new = paragraphs.without(split_skipping_bom(stored.text), split_skipping_bom(stored.base))
    present = copy opening.text_or(current)
    retracted = published.retracted(new, current, present)
    merged = merge(stored.base, stored.text, present, retracted, later)
    offered = new.filter(paragraph => not retracted.has(paragraph))
    losses.add(parked.turn, offered, not_merged(stored, later, present, merged))
    opening.resume(parked, merged)
  }

  if not opening.resumes.is_empty() {
    count = losses.count(split_skipping_bom(opening.text_or(current)))
    opening.report_left_out(count, losses.left_out(split_skipping_bom(current)))
  }

  opening
}

// What the resumed drafts may have lost. Their new paragraphs are only looked for at the end, since
// another draft may bring the same words.
type Losses { offered: Set<Paragraph> = Set(), repeats: List<(Turn, Paragraph)> = [] }

fn Losses.add(edit self, turn: Turn, offered: [Paragraph], lost_repeats: [Paragraph]) {
  @offered.extend(offered)
  for paragraph in lost_repeats { @repeats.push((turn, paragraph)) }
}

// `text` is the new draft. The same words count once.
fn Losses.count(self, text: [Paragraph]) -> Int {
  var lost = Set.of(without(@offered.keys(), text))
  for (_, paragraph) in @repeats { lost.add(paragraph) }
  lost.size
}

fn Losses.left_out(self, in_story: [Paragraph]) -> List<LeftOut> {
  has = Tally.of(in_story)
  @repeats.map(((turn, paragraph)) => LeftOut { turn, paragraph, in_story: has.count(paragraph) })
}

fn read_parked(story: Story, parked: Parked) -> Parcel {
  parcel.load(former_draft(story, parked.turn), parked.by)
}

fn former_draft(story: Story, turn: Turn) -> Draft {
  Draft.open(story, turn) else fail story.turns.error("{turn}", :missing)
}
