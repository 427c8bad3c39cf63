// Makes a parked draft's changes to the present text. It uses no ports.
//
// Throughout, `base` is the version that the draft grew from, and `retracted` has those of its new
// paragraphs that have since been published and then cut or changed. A *repeat* is a
// paragraph that the draft adds, and whose words it has elsewhere too.
import diff
import ./layout { Addition, Layout, Plan }
import ./paragraphs { Paragraph, split_skipping_bom }
import ./tally { Tally, surplus }

// What the turns after a draft's have done with its changes, where the words alone don't tell.
pub data Later {
  // The places in `base` of paragraphs that the draft removes or replaces, and that a later turn
  // left the story without, or moved as well. Those count as corrected, even if they've been put
  // back.
  cut: Set<Int> = Set(),
  // The places in the draft of repeats that a later turn left in the story.
  published: Set<Int> = Set(),
}

// The places of what a draft does that a later turn might do too.
pub type Edits {
  base: List<Paragraph>,
  draft: List<Paragraph>,
  removed: List<Int>,
  moved: Set<Int>,
  repeats: List<Int>,
}

pub fn Edits.of(take base: List<Paragraph>, take draft: List<Paragraph>) -> Edits {
  added =
    Set.of(changes(base, draft).flat_map(change => copy draft[change.new_from..change.new_to]))
  removed = removals(base, draft)
  moved = Set.of(removed.filter(at => added.has(base[at])))
  repeats = repeats_in(base, draft)
  Edits { base, draft, removed, moved, repeats }
}

pub fn Edits.is_empty(self) -> Bool { @removed.is_empty() and @repeats.is_empty() }

// `version` is the story as a later turn left it.
pub fn Later.add(edit self, edits: Edits, version: [Paragraph]) {
  @cut.extend(lacking(edits.removed, edits.base, version))
  if not edits.moved.is_empty() {
    @cut.extend(removals(edits.base, version).filter(at => edits.moved.has(at)))
  }

  @published.extend(also_added(edits.repeats, edits.base, edits.draft, version))
}

fn Later.is_empty(self) -> Bool { @cut.is_empty() and @published.is_empty() }

pub fn merge(
  base: [u8],
  draft: [u8],
  present: [u8],
  retracted: Set<Paragraph>,
  later: Later,
) -> List<u8> {
  claim if present == base and retracted.is_empty() and later.is_empty() { result == draft }

  if present == base and retracted.is_empty() and later.is_empty() { return copy draft }
  chosen = plan(
    split_skipping_bom(base),
    split_skipping_bom(draft),
    split_skipping_bom(present),
    retracted,
    later,
  )
  Layout.of(present).apply(chosen, Layout.of(draft))
}

// A run of neighbouring paragraphs: base[from..to] became text[new_from..new_to].
data Change { from: Int, to: Int, new_from: Int, new_to: Int }

fn changes(base: [Paragraph], text: [Paragraph]) -> List<Change> {
  var found = List<Change>(), from = 0, new_from = 0
  for item in diff.items(base, text) + [:same(base.size, text.size)] {
    :same(to, new_to) = item else continue
    if from < to or new_from < new_to { found.push(Change { from, to, new_from, new_to }) }
    from = to + 1
    new_from = new_to + 1
  }

  found
}

// Returns the places in `base` of the paragraphs that the text has removed, replaced or moved.
fn removals(base: [Paragraph], text: [Paragraph]) -> List<Int> {
  var places = List<Int>()
  for change in changes(base, text) {
    for at in change.from..change.to { places.push(at) }
  }

  places
}

// Returns those of the `places` in `base` whose paragraphs the text is without. One that it has
// moved doesn't count, and nor does another with the same words.
fn lacking(places: [Int], base: [Paragraph], text: [Paragraph]) -> List<Int> {
  require every at in places { 0 <= at < base.size }
  claim every at in places { text.has(base[at]) or result.has(at) }
  claim every at in result {
    places.has(at) and occurrences(base[at], text) < occurrences(base[at], base)
  }

  (had, has) = (Tally.of(base), Tally.of(text))
  fewer = places.filter(at => has.count(base[at]) < had.count(base[at]))
  if fewer.all(at => has.count(base[at]) == 0) { return fewer }
  removed = Set.of(removals(base, text))
  fewer.filter(at => has.count(base[at]) == 0 or removed.has(at))
}

spec fn occurrences(paragraph: Paragraph, text: [Paragraph]) -> Int {
  text.count(other => other == paragraph)
}

// Returns the places in the draft of its repeats. If it has moved the same words too, there's no
// telling which that is, so both are there.
pub fn repeats_in(base: [Paragraph], draft: [Paragraph]) -> List<Int> {
  has = Tally.of(draft)
  words = Set.of(surplus(base, draft).filter(paragraph => has.count(paragraph) > 1))
  var places = List<Int>()
  if words.is_empty() { return places }
  for change in changes(base, draft) {
    for at in change.new_from..change.new_to {
      if words.has(draft[at]) { places.push(at) }
    }
  }

  places
}

// Returns those of the repeats at these `places` that the text has added too. It has if it
// newly has those words after the same paragraph, or else if it has one to spare.
pub fn also_added(
  places: [Int],
  base: [Paragraph],
  draft: [Paragraph],
  text: [Paragraph],
) -> List<Int> {
  if places.is_empty() { return [] }
  var pairs = Tally.new()
  for change in changes(base, text).filter(change => change.new_from < change.new_to) {
    for at in change.new_from..min(change.new_to + 1, text.size) {
      pairs.add(with_previous(text, at))
    }
  }

  var unfound = Tally.of(surplus(base, draft)), spare = Tally.of(surplus(base, text))
  var found = List<Int>(), others = List<Int>()
  for at in places {
    if pairs.use_one(with_previous(draft, at)) and unfound.use_one(draft[at]) {
      found.push(at)
      _ = spare.use_one(draft[at])
    } else {
      others.push(at)
    }
  }

  found + others.reversed().filter(at => spare.use_one(draft[at]) and unfound.use_one(draft[at]))
}

fn with_previous(text: [Paragraph], at: Int) -> List<u8> {
  text[max(at - 1, 0)..at + 1].join("\n\n")
}

// Returns where one of the draft's changes goes in the present text, whose own changes are `made`,
// or none if it clashes with one of those.
fn place(change: Change, made: [Change]) -> Int? {
  earlier = made.partition_point(other => other.from < change.from or other.to <= change.from)
  nearest = made[max(earlier - 1, 0)..].first_items(2)
  if change.from < change.to
      and nearest.any(other => other.from < change.to and change.from < other.to) {
    return none
  }

  last = made[..earlier].last() else return change.from
  last.new_to + max(change.from - last.to, 0)
}

fn removes_any(change: Change, places: Set<Int>) -> Bool {
  for at in change.from..change.to {
    if places.has(at) { return true }
  }

  false
}

// A change with a retracted paragraph removes nothing, since there's no telling what that one
// replaced. It becomes two additions, on either side of what it would have removed.
fn without_displacing(change: Change, is_retracted: [Bool]) -> List<Change> {
  first = is_retracted[change.new_from..change.new_to].find(true) else return [change]
  at = change.new_from + first
  [
    Change { ..change, to: change.from, new_to: at },
    Change { ..change, from: change.to, new_from: at },
  ]
}

fn has_moved_any(base: [Paragraph], text: [Paragraph], made: [Change]) -> Bool {
  removed = Set.of(made.flat_map(change => copy base[change.from..change.to]))
  made.any(change => text[change.new_from..change.new_to].any(paragraph => removed.has(paragraph)))
}

// How many of each paragraph the draft may add. That's none of one that the present text no
// longer has, and otherwise as many as it has more than the present text, and than `base` with the
// repeats that were `published`.
fn room_to_add(
  base: [Paragraph],
  draft: [Paragraph],
  present: [Paragraph],
  published: [Paragraph],
) -> Tally {
  claim has_none_gone(result, base, present)

  (had, has, used) = (Tally.of(base), Tally.of(present), Tally.of(published))
  var room = Tally.new(), seen = Tally.new()
  for paragraph in draft {
    seen.add(paragraph)
    is_dropped = had.count(paragraph) > 0 and has.count(paragraph) == 0
    matched = max(had.count(paragraph) + used.count(paragraph), has.count(paragraph))
    if not is_dropped and seen.count(paragraph) > matched { room.add(paragraph) }
  }

  room
}

spec fn is_gone(paragraph: Paragraph, base: [Paragraph], present: [Paragraph]) -> Bool {
  base.has(paragraph) and not present.has(paragraph)
}

spec fn brings_none_back(
  added: [Addition],
  base: [Paragraph],
  draft: [Paragraph],
  present: [Paragraph],
) -> Bool {
  every addition in added {
    0 <= addition.source < draft.size and not is_gone(draft[addition.source], base, present)
  }
}

spec fn has_none_gone(room: Tally, base: [Paragraph], present: [Paragraph]) -> Bool {
  every paragraph: Paragraph {
    if is_gone(paragraph, base, present) { room.count(paragraph) <= 0 }
  }
}

fn plan(
  base: [Paragraph],
  draft: [Paragraph],
  present: [Paragraph],
  retracted: Set<Paragraph>,
  later: Later,
) -> Plan {
  // A paragraph that the present text no longer has never comes back.
  claim brings_none_back(result.added, base, draft, present)

  // Nor does one that has been retracted.
  claim every addition in result.added { not retracted.has(draft[addition.source]) }

  // Nor is a repeat added again once it has been published.
  claim every addition in result.added { not later.published.has(addition.source) }

  made = changes(base, present)

  // A published copy that the present text lacks is retracted. It may be half of a move.
  in_present = Set.of(also_added(repeats_in(base, draft), base, draft, present))
  var is_retracted = draft.map(paragraph => retracted.has(paragraph)), staying = Tally.new()
  for at in later.published.difference(in_present) {
    is_retracted[at] = true
    staying.add(draft[at])
  }

  // A move is a removal and an addition. A paragraph stays where it is if its addition clashes, or
  // if the present text has an order of its own, which a move could undo.
  is_reordered = has_moved_any(base, present, made)
  var placed = List<(Change, Int)>()
  for change in changes(base, draft) {
    found = if removes_any(change, later.cut) { none } else { place(change, made) }
    if found is not none {
      for part in without_displacing(change, is_retracted) {
        placed.push((part, place(part, made) else panic("no part clashes if the whole doesn't")))
      }
    }

    if found is none or is_reordered {
      for paragraph in draft[change.new_from..change.new_to] { staying.add(paragraph) }
    }
  }

  var room = room_to_add(base, draft, present, later.published.map(at => draft[at]))
  var removed = Set<Int>()
  for (change, start) in placed {
    invariant has_none_gone(room, base, present)

    for at in start..start + change.to - change.from {
      invariant has_none_gone(room, base, present)

      if staying.use_one(present[at]) { continue }
      removed.add(at)
      room.add(present[at])
    }
  }

  var added = List<Addition>()
  for (change, before) in placed {
    invariant has_none_gone(room, base, present) and brings_none_back(added, base, draft, present)
    invariant every addition in added { not retracted.has(draft[addition.source]) }

    for source in change.new_from..change.new_to {
      invariant has_none_gone(room, base, present) and brings_none_back(added, base, draft, present)
      invariant every addition in added { not retracted.has(draft[addition.source]) }

      if retracted.has(draft[source]) or later.published.has(source) or in_present.has(source) {
        continue
      }

      if room.use_one(draft[source]) { added.push(Addition { source, before }) }
    }
  }

  Plan { removed, added }
}
