// Sets a draft aside for an edit of the saved story, and gives it back to the next ordinary edit.
//
// The roster says which drafts are parked. That only changes in the entry that makes a new draft
// the one to carry, so no crash can leave a draft in both places, or in neither.
import ./carry { Carried }
import ./caveats { Caveat }
import ./draft { Draft }
import ./merge { merge }
import ./paragraphs { Paragraph, split_skipping_bom }
import ./parcel { Parcel }
import ./published { Published, check_none_deleted, follow, settle_before }
import ./repeats { LeftOut }
import ./roster { Parked, Roster, Turn }
import ./story { Story }
import ./tally { Tally }

// How a turn begins. Without a `text`, it starts from the story. `news` is for its user.
pub data Opening {
  text: List<u8>? = none,
  caveats: List<Caveat> = [],
  parks: Parked? = none,
  resumes: List<Turn> = [],
  left_out: List<LeftOut> = [],
  news: List<Text> = [],
}

pub fn Opening.text_or(self, current: [u8]) -> [u8] {
  if @text is some(unsaved) { unsaved } else { current }
}

const check_ending = "check how it ends, since it may be only partly written"

fn carry_on(take carried: Carried) -> Opening {
  match take carried {
    :nothing => Opening {}
    :unsaved(text, caveats) => {
      var news: List<Text> = ["you are starting from a draft that hasn't been saved"]
      if caveats.has(:unchecked) { news.push(check_ending) }
      Opening { text, caveats, news }
    }
    :left_behind(why) => Opening {
      news: ["the last draft is kept for review, and isn't carried along: {why}"],
    }
  }
}

// `carried` is what turn `by` would have started from, and `current` is the story's text.
pub fn park(
  story: Story,
  roster: Roster,
  by: Turn,
  take carried: Carried,
  current: [u8],
) -> Opening {
  claim if succeeds { result.text is none and result.resumes.is_empty() }

  // Just what would have been carried is parked, with its warning, and only once it's stored.
  claim if succeeds {
    if carried is :unsaved(text, caveats) {
      result.parks is some(parked)
        and parked.turn == roster.draft_to_carry
        and parked.is_unchecked == caveats.has(:unchecked)
        and any parcel.store(former, number, stored, base) returned _ {
          former.turn == parked.turn and number == parked.by and stored == text and base == current
        }
    } else {
      result.parks is none
    }
  }

  // A turn that can't be read mustn't hold up a correction.
  if not roster.parked.is_empty() {
    settle_before(story, roster, by, current) catch _ {}
  }

  :unsaved(text, caveats) = carried else return carry_on(carried)
  turn = roster.draft_to_carry else panic("a draft was carried")
  former = former_draft(story, turn)
  parcel.store(former, by, text, current)
  parks = Parked {
    turn,
    name: former.owner().name,
    by,
    is_unchecked: caveats.has(:unchecked),
    opened_before: roster.opened,
  }

  Opening { parks, news: ["{parks.title()} is parked, and you are starting from the saved story"] }
}

// Merges the parked drafts into what the turn would otherwise start from. As with a carried draft,
// one that can't be read doesn't hold up the takeover.
pub fn resume(story: Story, roster: Roster, take carried: Carried, current: [u8]) -> Opening {
  // A draft only leaves the list if it has been read and merged.
  claim every turn in result.resumes {
    any read_parked(_, parked) returned stored {
      parked.turn == turn and merge(base: stored.base, draft: stored.text) returned _
    }
  }

  // It only stays if it or a later turn is missing or can't be read, and its warning isn't lost.
  claim every parked in roster.parked {
    read_parked(parked: parked) failed _
      or Published.add_turns_after(turn: parked.turn) failed _
      or check_none_deleted(parked: parked) failed _
      or follow(first: parked.turn + 1) failed _
      or (result.resumes.has(parked.turn)
        and (not parked.is_unchecked or result.caveats.has(:unchecked)))
  }

  // It's merged without its retracted paragraphs, once the turns after it have been read.
  claim before merge(_, _, present, retracted, _) {
    last Published.retracted(current: current, present: present) returned retracted
      and last Published.add_turns_after returned _
  }

  // It's merged with what all of those turns were found to have cut and published.
  claim before merge(base, text, _, _, later) {
    last follow(stored: Parcel { text, base }, last: roster.last_turn() - 1) returned later
  }

  claim result.parks is none
  claim if not result.resumes.is_empty() {
    result.caveats.has(:resumed) and result.text is some(text) and last merge returned text
  }

  claim if result.resumes.is_empty() {
    if old carried is :unsaved(text, _) { result.text == text } else { result.text is none }
  }

  var opening = carry_on(carried), added = Set<Paragraph>(), lost = List<(Turn, Paragraph)>()
  var published = Published.new(roster.last_turn())
  for parked in reverse roster.parked {
    (stored, later) = {
      published.add_turns_after(story, parked.turn, current)
      check_none_deleted(story, roster, parked)
      parcel = read_parked(story, parked)
      (parcel, follow(story, parcel, parked.turn + 1, roster.last_turn() - 1, current))
    } catch e {
      opening.news.push("{parked.title()} stays parked: {e}")
      continue
    }

    new = paragraphs.without(split_skipping_bom(stored.text), split_skipping_bom(stored.base))
    present = copy opening.text_or(current)
    retracted = published.retracted(new, current, present)
    merged = merge(stored.base, stored.text, present, retracted, later)
    for paragraph in repeats.not_merged(stored, later, present, merged) {
      lost.push((parked.turn, paragraph))
    }

    opening.text = merged
    opening.resumes.push(parked.turn)

    // Writing the result is all that's needed, even if what it was merged into was only typed.
    opening.caveats.retain(caveat => caveat is not :unwritten)
    opening.caveats.push_unique(:resumed)
    opening.news.push("you are resuming {parked.title()}, which hasn't been saved")
    if parked.is_unchecked {
      opening.caveats.push_unique(:unchecked)
      opening.news.push(check_ending)
    }

    added.extend(new.filter(paragraph => not retracted.has(paragraph)))
  }

  if not opening.resumes.is_empty() {
    var left_out =
      Set.of(paragraphs.without(added.keys(), split_skipping_bom(opening.text_or(current))))
    in_story = Tally.of(split_skipping_bom(current))
    for (turn, paragraph) in lost {
      left_out.add(paragraph)
      opening.left_out.push(LeftOut { turn, paragraph, in_story: in_story.count(paragraph) })
    }

    opening.news.push(left_out_notice(left_out.size))
  }

  opening
}

fn read_parked(story: Story, parked: Parked) -> Parcel {
  parcel.load(former_draft(story, parked.turn), parked.by)
}

fn former_draft(story: Story, turn: Turn) -> Draft {
  Draft.open(story, turn) else fail story.turns.error("{turn}", :missing)
}

table left_out_notice(count: Int) -> Text {
  0    => "0 paragraphs were left out"
  1    => "1 paragraph was left out, and is kept for review"
  else => "{count} paragraphs were left out, and are kept for review"
}
