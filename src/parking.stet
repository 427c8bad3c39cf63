// Sets a draft aside for an edit of the saved story.
//
// The roster says which drafts are parked. That changes in the same entry that makes a new draft
// the one to carry, so whatever crashes, a draft has either been parked or is still to be carried.
import ./carry { Carried }
import ./draft { Caveat, Draft }
import ./roster { Parked, Roster, Turn }
import ./story { Story }

// How a turn begins. Without a `text`, it starts from the story. `news` is for its user.
pub data Opening {
  text: List<u8>? = none,
  caveats: List<Caveat> = [],
  parks: Parked? = none,
  news: List<Text> = [],
}

const check_ending = "check how it ends, since it may be only partly written"

pub fn carry_on(take carried: Carried) -> Opening {
  match take carried {
    :nothing => Opening {}
    :unsaved(text, caveats) => {
      var news: List<Text> = ["you are starting from a draft that hasn't been saved"]
      if caveats.has(:unchecked) { news.push(check_ending) }
      Opening { text, caveats, news }
    }
    :left_behind(why) => Opening {
      news: ["the last draft is kept for review, and isn't carried along: {why}"],
    }
  }
}

// `carried` is what turn `by` would have started from, and `current` is the story's text.
pub fn park(
  story: Story,
  roster: Roster,
  by: Turn,
  take carried: Carried,
  current: [u8],
) -> Opening {
  claim if succeeds { result.text is none }

  // Just what would have been carried is parked, with its warning, and only once it's stored.
  claim if succeeds {
    if carried is :unsaved(text, caveats) {
      result.parks is some(parked)
        and parked.turn == roster.draft_to_carry
        and parked.is_unchecked == caveats.has(:unchecked)
        and any Draft.park(former, number, stored, base) returned _ {
          former.turn == parked.turn and number == parked.by and stored == text and base == current
        }
    } else {
      result.parks is none
    }
  }

  :unsaved(text, caveats) = carried else return carry_on(carried)
  turn = roster.draft_to_carry else panic("a draft was carried")
  former = Draft.open(story, turn) else fail story.turns.error("{turn}", :missing)
  former.park(by, text, current)
  parks = Parked { turn, name: former.owner().name, by, is_unchecked: caveats.has(:unchecked) }
  Opening { parks, news: ["{parks.title()} is parked, and you are starting from the saved story"] }
}
