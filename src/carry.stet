// Decides what a new holder starts from.
import ./draft { Draft }
import ./roster { Turn }
import ./story { Story }

pub type Carried = nothing | unsaved(List<u8>) | left_behind(why: Text)

// Takes up the draft of turn `from`, and keeps a copy of it as it is now. `current` is the story's
// text. A draft that can't be read doesn't hold up the takeover.
pub fn unsaved_draft(story: Story, from: Turn?, current: [u8]) -> Carried {
  turn = from else return :nothing
  take_up(Draft.of(story, turn), current) catch e { :left_behind("{e}") }
}

fn take_up(former: Draft, current: [u8]) -> Carried {
  base = former.base(current)
  if former.text() is some(text) and text == base { return :nothing }

  text = former.complete_text() else return :left_behind("it's empty, or only partly written")
  former.keep(text)
  if base != current {
    return :left_behind("the story has changed since it was begun")
  }

  :unsaved(text)
}
