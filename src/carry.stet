// Decides what a new holder starts from.
import ./caveats { Caveat }
import ./draft { Draft }
import ./review
import ./roster { Roster }
import ./sealing
import ./story { Story }

pub type Carried = nothing | unsaved(text: List<u8>, caveats: List<Caveat>) | left_behind(why: Text)

// Comes before a former holder is told that their turn is over, so that what they write after that
// isn't carried. They have to be told even if it fails, so it then returns a warning for them.
pub fn hand_over(draft: Draft) -> Text? {
  claim sealing.seal(draft: draft) called

  sealing.seal(draft) catch e {
    return "what you write now may still go to the next holder: {e}"
  }

  none
}

// Takes up the roster's draft to carry, and keeps it for review. `current` is the story's text. A
// draft that can't be read doesn't hold up the takeover.
pub fn unsaved_draft(story: Story, roster: Roster, current: [u8]) -> Carried {
  claim before take_up(former, text) { former.turn == roster.draft_to_carry and text == current }
  claim if roster.draft_to_carry is none {
    result is :nothing
  } else {
    last take_up returned result
      or (result is :left_behind(_)
        and (take_up failed _ or Draft.open failed _ or Draft.open returned none))
  }

  turn = roster.draft_to_carry else return :nothing
  {
    former = Draft.open(story, turn) else return :left_behind("it's missing")
    take_up(former, current)
  } catch e {
    :left_behind("{e}")
  }
}

fn take_up(former: Draft, current: [u8]) -> Carried {
  // Whatever is carried has been kept for review, and grew from the story as it is now.
  claim if succeeds and result is :unsaved(text, _) {
    (sealing.read_to_carry returned :whole(text) or sealing.read_to_carry returned :unchecked(text))
      and review.keep(text: text) returned _
      and any Draft.base returned base { base == current }
  }

  // There's a warning exactly if the text can't be checked now, or came to that turn with one.
  claim if succeeds and result is :unsaved(text, handed_on) {
    handed_on.has(:unchecked)
      == (last sealing.read_to_carry returned :unchecked(text)
        or caveats.is_marked(_, :unchecked, text) returned true)
  }

  // A draft is only passed over if it has nothing new, can't be read whole, or is out of date.
  claim if succeeds and result is not :unsaved(_, _) {
    any Draft.base returned base {
      if result is :nothing {
        sealing.text_to_carry returned some(base)
      } else {
        sealing.read_to_carry returned :partial or base != current
      }
    }
  }

  base = former.base(current)
  if sealing.text_to_carry(former) is some(text) and text == base { return :nothing }

  (text, is_checked) = match sealing.read_to_carry(former) {
    :whole(found) => (found, true)
    :unchecked(found) => (found, false)
    :partial => return :left_behind("it's empty, or only partly written")
  }

  review.keep(former, text)
  if base != current {
    return :left_behind("the story has changed since it was begun")
  }

  var handed_on = List<Caveat>()
  if not is_checked or caveats.is_marked(former, :unchecked, text) { handed_on.push(:unchecked) }
  if caveats.is_marked(former, :unwritten, text) { handed_on.push(:unwritten) }
  if caveats.hands_on_resumed(former, text) { handed_on.push(:resumed) }
  :unsaved(text, handed_on)
}
