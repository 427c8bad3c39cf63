// Keeps track of the repeats that a parked draft added, and that don't return. A repeat is a
// paragraph whose words the draft has elsewhere too, such as a second `* * *`. The desk's other
// paragraphs go by their words, and these words have been published.
import json { Json }
import ./draft { Draft }
import ./edits { repeats_in }
import ./history { History }
import ./paragraphs { Paragraph, split_skipping_bom, without }
import ./parcel
import ./review
import ./roster { Parked, Roster, Turn }
import ./story { Story, damaged }
import ./tally { Tally, repeats_of }
import ./versions { Versions }

// The draft from `turn` had a repeat of the paragraph, and was resumed without it. The story then
// had it `in_story` times.
pub data LeftOut { turn: Turn, paragraph: Paragraph, in_story: Int }

data Record { left_out: List<LeftOut> }

Record is Json { is_saved = true }

// `resumer` is the draft that they were left out of.
pub fn record(resumer: Draft, left_out: [LeftOut]) {
  if not left_out.is_empty() { resumer.write("left-out", json.encode(Record { left_out })) }
}

// Returns the repeats that were left out as this turn began, or that its own parked draft has no
// place for. They're grouped by the turn whose draft had them.
pub fn lost_in(
  story: Story,
  roster: Roster,
  turn: Turn,
  current: [u8],
) -> Map<Turn, List<Paragraph>> {
  var lost = Map<Turn, List<Paragraph>>()
  for left in left_out_by(story, turn, roster.last_turn(), current) {
    lost.get_or_insert(left.turn, []).push(left.paragraph)
  }

  // Whoever opens the story is told of a parked draft that can't be read.
  for parked in roster.parked.filter(parked => parked.turn == turn) {
    lost[turn] = without_a_place(story, roster, parked, current) catch _ { [] }
  }

  lost.filter((_, words) => not words.is_empty())
}

// Returns the repeats that were left out as that turn began, and haven't been published since.
fn left_out_by(story: Story, turn: Turn, last_turn: Int, current: [u8]) -> List<LeftOut> {
  stored = Draft.open(story, turn)?.read("left-out") else return []
  var waiting = (json.decode_saved<Record>(stored) catch json.Error(e) {
    fail damaged(story.turns, "{turn}/left-out", "{e}")
  }).left_out

  // A repeat counts as published by a version that has more of them than the one before. A turn
  // that can't be read isn't known to have published anything.
  var since = Versions.between(story, turn - 1, last_turn + 1, current)
  var later = Tally.of(split_skipping_bom(current))
  while (since.next() catch _ { continue }) is some(version) {
    earlier = Tally.of(version)
    waiting.retain(left => later.count(left.paragraph) <= earlier.count(left.paragraph))
    later = earlier
  }

  waiting.filter(left => later.count(left.paragraph) <= left.in_story)
}

// Returns a parked draft's unpublished repeats whose words the story no longer has.
fn without_a_place(story: Story, roster: Roster, parked: Parked, current: [u8]) -> List<Paragraph> {
  former = Draft.open(story, parked.turn) else return []
  stored = parcel.load(former, parked.by)
  drafted = split_skipping_bom(stored.text)
  words = repeats_in(split_skipping_bom(stored.base), drafted).map(at => drafted[at])
  if words.is_empty() or without(words, split_skipping_bom(current)).is_empty() { return [] }

  // If a later turn can't be read, none of them is taken to have published anything.
  var history = History.new(stored)
  var since = Versions.between(story, parked.turn, roster.last_turn() + 1, current)
  {
    while since.next() is some(version) { history.add(version) }
  } catch _ {
    history.published_repeats.clear()
  }

  without(history.lost_repeats(current, current), split_skipping_bom(current))
}

// Sorts repeats that the draft from `turn` has by the turn that wrote them. If that can't be told,
// they stay with this one.
pub fn by_writer(
  story: Story,
  roster: Roster,
  turn: Turn,
  repeats: [Paragraph],
  current: [u8],
) -> Map<Turn, List<Paragraph>> {
  var found = Map<Turn, List<Paragraph>>(), unclaimed = copy repeats
  for earlier in reverse roster.first_turn()..turn + 1 {
    if unclaimed.is_empty() { break }
    others = without(unclaimed, written_in(story, earlier, current) catch _ { [] })
    if others.size < unclaimed.size { found[earlier] = without(unclaimed, others) }
    unclaimed = others
  }

  found.get_or_insert(turn, []).append(unclaimed)
  found
}

fn written_in(story: Story, turn: Turn, current: [u8]) -> List<Paragraph> {
  draft = Draft.open(story, turn) else return []
  base = split_skipping_bom(draft.base(current))
  repeats = review.all_texts(draft).flat_map(text => repeats_of(base, split_skipping_bom(text)))
  without(repeats, draft.carried_repeats())
}
