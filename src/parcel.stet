// A parked draft as it's stored, in the folder of the turn that last had it.
import ./draft { Draft }
import ./roster { Turn }

// `base` is the version of the story that the text grew from.
pub data Parcel { text: List<u8>, base: List<u8> }

// Stores the text for turn `by` to park. Each turn has its own names, since one that was superseded
// while it did this may wake and finish.
pub fn store(draft: Draft, by: Turn, text: [u8], base: [u8]) {
  draft.write("parked-{by}", text)
  draft.write("parked-{by}-base", base)
}

pub fn load(draft: Draft, by: Turn) -> Parcel {
  Parcel {
    text: draft.story.turns.read(draft.path("parked-{by}")),
    base: draft.story.turns.read(draft.path("parked-{by}-base")),
  }
}
