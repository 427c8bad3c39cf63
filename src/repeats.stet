// Finds the repeats that a parked draft added, and that don't return. The desk's other
// paragraphs go by their words, and these words have been published.
import json { Json }
import ./draft { Draft }
import ./edits { Edits, repeats_in }
import ./merge { Later }
import ./paragraphs { Paragraph, split_skipping_bom, without }
import ./parcel { Parcel }
import ./published { follow }
import ./review
import ./roster { Parked, Roster, Turn }
import ./story { Story, damaged }
import ./tally { Tally, repeats_of, surplus }

// Returns those that haven't been published, that the `present` text hadn't added too, and that the
// `merged` one didn't gain.
pub fn not_merged(stored: Parcel, later: Later, present: [u8], merged: [u8]) -> List<Paragraph> {
  (base, drafted) = (split_skipping_bom(stored.base), split_skipping_bom(stored.text))
  places = repeats_in(base, drafted)
  if places.is_empty() { return [] }
  before = split_skipping_bom(present)
  added = later.published.union(Set.of(Edits.of(base, drafted).repeats_shared_by(before)))
  gained = surplus(before, split_skipping_bom(merged))
  surplus(gained, repeats_of(base + added.map(at => drafted[at]), drafted))
}

// The draft from `turn` had a repeat of the paragraph, and was resumed without it. The story
// then had it `in_story` times.
pub data LeftOut { turn: Turn, paragraph: Paragraph, in_story: Int }

data Record { left_out: List<LeftOut> }

Record is Json { is_saved = true }

// `resumer` is the draft that they were left out of.
pub fn record(resumer: Draft, left_out: [LeftOut]) {
  if not left_out.is_empty() { resumer.write("left-out", json.encode(Record { left_out })) }
}

// Returns the repeats that were left out as that turn began, and haven't been published since.
pub fn left_out_by(story: Story, turn: Turn, last_turn: Int, current: [u8]) -> List<LeftOut> {
  stored = Draft.open(story, turn)?.read("left-out") else return []
  var waiting = (json.decode_saved<Record>(stored) catch json.Error(e) {
    fail damaged(story.turns, "{turn}/left-out", "{e}")
  }).left_out

  // A turn that can't be read isn't known to have published anything.
  for later in turn..=last_turn {
    version = (Draft.open(story, later)?.base(current) catch _ { none }) else continue
    waiting = not_added_by(version, waiting)
  }

  not_added_by(current, waiting)
}

// A repeat counts as published by a version that has more of them than the one before.
fn not_added_by(version: [u8], waiting: [LeftOut]) -> List<LeftOut> {
  has = Tally.of(split_skipping_bom(version))
  waiting
    .filter(left => has.count(left.paragraph) <= left.in_story)
    .map(left => LeftOut { ..left, in_story: has.count(left.paragraph) })
}

// Returns a parked draft's unpublished repeats whose words the story no longer has.
pub fn without_a_place(
  story: Story,
  roster: Roster,
  parked: Parked,
  current: [u8],
) -> List<Paragraph> {
  former = Draft.open(story, parked.turn) else return []
  stored = parcel.load(former, parked.by)
  drafted = split_skipping_bom(stored.text)
  words = repeats_in(split_skipping_bom(stored.base), drafted).map(at => drafted[at])
  if words.is_empty() or without(words, split_skipping_bom(current)).is_empty() { return [] }
  later = follow(story, stored, parked.turn + 1, roster.last_turn(), current) catch _ { Later {} }
  without(not_merged(stored, later, current, current), split_skipping_bom(current))
}

// Sorts repeats that the draft from `turn` has by the turn that wrote them. If that can't be
// told, they stay with this one.
pub fn by_writer(
  story: Story,
  roster: Roster,
  turn: Turn,
  repeats: [Paragraph],
  current: [u8],
) -> Map<Turn, List<Paragraph>> {
  var found = Map<Turn, List<Paragraph>>(), unclaimed = copy repeats
  for earlier in reverse roster.first_turn()..turn + 1 {
    if unclaimed.is_empty() { break }
    others = without(unclaimed, written_in(story, earlier, current) catch _ { [] })
    if others.size < unclaimed.size { found[earlier] = without(unclaimed, others) }
    unclaimed = others
  }

  found.get_or_insert(turn, []).append(unclaimed)
  found
}

fn written_in(story: Story, turn: Turn, current: [u8]) -> List<Paragraph> {
  draft = Draft.open(story, turn) else return []
  base = split_skipping_bom(draft.base(current))
  repeats = review.all_texts(draft).flat_map(text => repeats_of(base, split_skipping_bom(text)))
  without(repeats, draft.carried_repeats())
}
