// Finds what the later turns have done with the paragraphs that a parked draft adds and removes.
import error
import ./draft { Draft }
import ./edits { Edits }
import ./merge { Later }
import ./paragraphs { Paragraph, split_skipping_bom, without }
import ./parcel { Parcel }
import ./roster { Parked, Roster, Turn }
import ./saving
import ./story { Story }

// The paragraphs that the turns from `first` on left in the story. Drafts are resumed newest first,
// so it only has to grow backwards, and each turn is read once.
pub type Published { pub readonly paragraphs: Set<Paragraph>, pub readonly first: Int }

// `turn` is the one that's being opened, which has left nothing yet.
pub fn Published.new(turn: Int) -> Published { Published { paragraphs: Set(), first: turn } }

// `current` is the story's text.
pub fn Published.add_turns_after(edit self, story: Story, turn: Turn, current: [u8]) {
  // No later turn is passed over, and nothing is forgotten or made up.
  claim if succeeds { @first == min(old @first, turn + 1) }
  claim every later in @first..old @first { left_by(turn: later) returned _ }
  claim every left_by(_, later, _) returned _ { later > turn }
  claim every paragraph: Paragraph {
    @paragraphs.has(paragraph)
      == ((old @paragraphs).has(paragraph) or any left_by returned left { left.has(paragraph) })
  }

  while @first - 1 > turn {
    @paragraphs.extend(left_by(story, @first - 1, current))
    @first -= 1
  }
}

// Makes sure that what the last turn before `turn` published is on record, even if its save was
// stopped halfway.
pub fn settle_before(story: Story, roster: Roster, turn: Turn, current: [u8]) {
  for earlier in reverse roster.first_turn()..turn {
    if Draft.open(story, earlier) is some(draft) { return saving.settle_save(draft, current) }
  }
}

// Fails if a turn has been deleted that opened a draft after this one was parked, since there's no
// telling what it published or corrected.
pub fn check_none_deleted(story: Story, roster: Roster, parked: Parked) {
  before = parked.opened_before else return
  var missing = roster.opened - before
  for turn in parked.by..roster.last_turn() {
    if Draft.open(story, turn) is not none { missing -= 1 }
  }

  if missing > 0 { fail error.other("a later turn has been deleted") }
}

// A turn in which no editor was started left the story as the one before it did.
fn left_by(story: Story, turn: Turn, current: [u8]) -> List<Paragraph> {
  draft = Draft.open(story, turn) else return []
  split_skipping_bom(draft.base(current))
}

// Returns those of a draft's `added` paragraphs that were published, and that the story or the
// `present` text that it's being merged into no longer has.
pub fn Published.retracted(
  self,
  added: [Paragraph],
  current: [u8],
  present: [u8],
) -> Set<Paragraph> {
  claim every paragraph: Paragraph {
    result.has(paragraph)
      == (added.has(paragraph)
        and @paragraphs.has(paragraph)
        and not (split_skipping_bom(current).has(paragraph)
          and split_skipping_bom(present).has(paragraph)))
  }

  found = added.filter(paragraph => @paragraphs.has(paragraph))
  if found.is_empty() { return Set() }
  Set.of(without(found, split_skipping_bom(current)) + without(found, split_skipping_bom(present)))
}

// Compares a parked draft with the story as each turn from `first` to `last` left it.
pub fn follow(story: Story, stored: Parcel, first: Int, last: Int, current: [u8]) -> Later {
  edits = Edits.of(split_skipping_bom(stored.base), split_skipping_bom(stored.text))
  var later = Later {}, seen = copy stored.base
  if edits.is_empty() { return later }
  for turn in first..=last {
    version = Draft.open(story, turn)?.base(current) else continue
    if version == seen { continue }
    later.add(edits, split_skipping_bom(version))
    seen = version
  }

  later
}
