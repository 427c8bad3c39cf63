// A parked draft, and what the turns after it have done with its changes. It uses no ports.
import ./edits { Edits }
import ./paragraphs { Paragraph, split_skipping_bom, without }
import ./parcel { Parcel }
import ./tally { repeats_of, surplus }

pub data History {
  stored: Parcel,
  edits: Edits,
  // The draft's new paragraphs that a later turn left in the story.
  published_new: Set<Paragraph> = Set(),
  // The places in the draft of the repeats that a later turn left in the story.
  published_repeats: Set<Int> = Set(),
  // The places in the base of paragraphs that the draft removes or replaces, and that a later turn
  // left the story without, or moved as well. They count even if they've been put back.
  corrected: Set<Int> = Set(),
}

// No later turn has been looked at yet.
pub fn History.new(take stored: Parcel) -> History {
  found = Edits.of(split_skipping_bom(stored.base), split_skipping_bom(stored.text))
  History { stored, edits: found }
}

// `version` is the story as a later turn left it. The turns may be added in any order.
pub fn History.add(edit self, version: [Paragraph]) {
  // Nothing is forgotten or made up.
  claim @stored == old @stored and identical(@edits, old @edits)
  claim every paragraph: Paragraph {
    @published_new.has(paragraph)
      == ((old @published_new).has(paragraph)
        or (@edits.new.has(paragraph) and version.has(paragraph)))
  }

  claim @corrected.has_all(old @corrected) and @published_repeats.has_all(old @published_repeats)

  @published_new.extend(version.filter(paragraph => @edits.new.has(paragraph)))
  if version == @edits.base { return }  // Matching places is slow, and would find nothing.
  @published_repeats.extend(@edits.repeats_shared_by(version))
  @corrected.extend(@edits.removals_shared_by(version))
}

// Returns the draft's new paragraphs that were published, and that the story's `current` text or
// the `present` one that it's being merged into no longer has.
pub fn History.retracted(self, current: [u8], present: [u8]) -> Set<Paragraph> {
  claim every paragraph: Paragraph {
    result.has(paragraph)
      == (@published_new.has(paragraph)
        and not (split_skipping_bom(current).has(paragraph)
          and split_skipping_bom(present).has(paragraph)))
  }

  if @published_new.is_empty() { return Set() }
  found = @published_new.keys()
  Set.of(without(found, split_skipping_bom(current)) + without(found, split_skipping_bom(present)))
}

// Returns the draft's repeats of its base's paragraphs that haven't been published, that the
// `present` text hadn't added too, and that the `merged` one didn't gain.
pub fn History.lost_repeats(self, present: [u8], merged: [u8]) -> List<Paragraph> {
  if @edits.repeats.is_empty() { return [] }
  before = split_skipping_bom(present)
  elsewhere = @published_repeats.union(Set.of(@edits.repeats_shared_by(before)))
  waiting = repeats_of(@edits.base + elsewhere.map(at => @edits.draft[at]), @edits.draft)
  gained = surplus(before, split_skipping_bom(merged))
  surplus(gained, waiting)
}
