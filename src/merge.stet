// Makes a parked draft's changes to the present text. It uses no ports. README.md has the rules,
// and edits.stet the terms.
import ./edits { Change, changes, moves }
import ./history { History }
import ./layout { Addition, Layout, Plan }
import ./paragraphs { Paragraph, split_skipping_bom }
import ./tally { Tally }

// `offered` has the draft's new paragraphs that weren't retracted, whether or not they're in
// `text`.
pub data Merged { text: List<u8>, offered: Set<Paragraph>, lost_repeats: List<Paragraph> }

// `current` is the story's text, and `present` is that or an unsaved draft of it.
pub fn merge(history: History, current: [u8], present: [u8]) -> Merged {
  claim if present == history.stored.base
      and history.retracted(current, present).is_empty()
      and history.published_repeats.is_empty()
      and history.corrected.is_empty() {
    result.text == history.stored.text
  }

  // Any other merge is planned from that history, and all that it shows to be retracted.
  claim before plan(planned, _, retracted) {
    planned == history
      and last History.retracted(
        self: history,
        current: current,
        present: present,
      ) returned retracted
  }

  retracted = history.retracted(current, present)
  is_undisturbed = present == history.stored.base
    and retracted.is_empty()
    and history.published_repeats.is_empty()
    and history.corrected.is_empty()
  text = if is_undisturbed {
    copy history.stored.text
  } else {
    chosen = plan(history, split_skipping_bom(present), retracted)
    Layout.of(present).apply(chosen, Layout.of(history.stored.text))
  }

  lost_repeats = history.lost_repeats(present, text)
  Merged { text, offered: history.edits.new.difference(retracted), lost_repeats }
}

fn plan(history: History, present: [Paragraph], retracted: Set<Paragraph>) -> Plan {
  // A paragraph that the present text no longer has never comes back.
  claim brings_none_back(result.added, history.edits.base, history.edits.draft, present)

  // Nor does one that has been retracted.
  claim every addition in result.added { not retracted.has(history.edits.draft[addition.source]) }

  // Nor is a repeat added again once it has been published.
  claim every addition in result.added { not history.published_repeats.has(addition.source) }

  edits = history.edits
  fates = fates_of(history, present, retracted)
  made = changes(edits.base, present)
  (placed, clashing) = place_changes(edits.own_changes, made, history.corrected, fates)

  // If the present text has an order of its own, any move could undo it.
  is_reordered = not moves(edits.base, present, made).is_empty()
  stopped = if is_reordered { edits.own_changes } else { clashing }
  removed = pick_removals(placed, present, unmoved(edits.draft, stopped, fates))

  published = history.published_repeats.map(at => edits.draft[at])
  room = room_to_add(edits.base, edits.draft, present, published, removed)
  Plan { removed: Set.of(removed), added: pick_additions(placed, edits.draft, fates, room) }
}

// What has become of one of the draft's paragraphs elsewhere. Only an offered one may be added.
type Fate =
  | offered
  | added_already  // It's a repeat that the present text has added too.
  | retracted      // It was published, and has since been cut or changed.

// Returns a fate for each place in the draft.
fn fates_of(history: History, present: [Paragraph], retracted: Set<Paragraph>) -> List<Fate> {
  claim result.size == history.edits.draft.size
  claim every at, fate in result {
    if fate is :offered {
      not retracted.has(history.edits.draft[at]) and not history.published_repeats.has(at)
    }
  }

  edits = history.edits
  in_present = Set.of(edits.repeats_shared_by(present))
  List.filled_by(edits.draft.size, at => {
    if retracted.has(edits.draft[at]) { return Fate.retracted }
    if in_present.has(at) { return Fate.added_already }
    if history.published_repeats.has(at) { Fate.retracted } else { Fate.offered }
  })
}

// One of the draft's changes, which begins at place `start` of the present text.
data Placed { change: Change, start: Int }

// Returns the draft's changes that can be made, and then those that are left out whole, since they
// touch a `corrected` place or clash with a change that the present text has `made`.
fn place_changes(
  drafted: [Change],
  made: [Change],
  corrected: Set<Int>,
  fates: [Fate],
) -> (List<Placed>, List<Change>) {
  var placed = List<Placed>(), clashing = List<Change>()
  for change in drafted {
    if removes_any(change, corrected) or place(change, made) is none {
      clashing.push(change)
      continue
    }

    for part in without_displacing(change, fates) {
      start = place(part, made) else panic("no part clashes if the whole doesn't")
      placed.push(Placed { change: part, start })
    }
  }

  (placed, clashing)
}

// Returns where one of the draft's changes goes in the present text, whose own changes are `made`,
// or none if it clashes with one of those.
fn place(change: Change, made: [Change]) -> Int? {
  earlier = made.partition_point(other => other.from < change.from or other.to <= change.from)
  nearest = made[max(earlier - 1, 0)..].first_items(2)
  if change.from < change.to
      and nearest.any(other => other.from < change.to and change.from < other.to) {
    return none
  }

  last = made[..earlier].last() else return change.from
  last.new_to + max(change.from - last.to, 0)
}

fn removes_any(change: Change, places: Set<Int>) -> Bool {
  for at in change.from..change.to {
    if places.has(at) { return true }
  }

  false
}

// A change with a retracted paragraph removes nothing, since there's no telling what that one
// replaced. It becomes two additions, on either side of what it would have removed.
fn without_displacing(change: Change, fates: [Fate]) -> List<Change> {
  first = fates[change.new_from..change.new_to].find(:retracted) else return [change]
  at = change.new_from + first
  [
    Change { ..change, to: change.from, new_to: at },
    Change { ..change, from: change.to, new_from: at },
  ]
}

// A move is a removal and an addition, and is made whole or not at all. So these paragraphs stay
// where they are: those that the `stopped` changes add, and those that are retracted.
fn unmoved(draft: [Paragraph], stopped: [Change], fates: [Fate]) -> Tally {
  var staying = Tally.new()
  for change in stopped {
    for paragraph in draft[change.new_from..change.new_to] { staying.add(paragraph) }
  }

  for at, fate in fates {
    if fate is :retracted { staying.add(draft[at]) }
  }

  staying
}

// Returns places in the present text.
fn pick_removals(placed: [Placed], present: [Paragraph], take staying: Tally) -> List<Int> {
  var removed = List<Int>()
  for Placed { change, start } in placed {
    for at in start..start + change.to - change.from {
      if not staying.use_one(present[at]) { removed.push(at) }
    }
  }

  removed
}

// How many of each paragraph the draft may add. That's none of one that the present text no longer
// has, and otherwise as many as it has more than the present text, and than `base` with the repeats
// that were `published`. Each that's `removed` from the present text makes room for one more.
fn room_to_add(
  base: [Paragraph],
  draft: [Paragraph],
  present: [Paragraph],
  published: [Paragraph],
  removed: [Int],
) -> Tally {
  claim has_none_gone(result, base, present)

  (had, has, used) = (Tally.of(base), Tally.of(present), Tally.of(published))
  var room = Tally.new(), seen = Tally.new()
  for paragraph in draft {
    seen.add(paragraph)
    is_dropped = had.count(paragraph) > 0 and has.count(paragraph) == 0
    matched = max(had.count(paragraph) + used.count(paragraph), has.count(paragraph))
    if not is_dropped and seen.count(paragraph) > matched { room.add(paragraph) }
  }

  for at in removed { room.add(present[at]) }
  room
}

fn pick_additions(
  placed: [Placed],
  draft: [Paragraph],
  fates: [Fate],
  take room: Tally,
) -> List<Addition> {
  claim every addition in result {
    source = addition.source
    0 <= source < draft.size
      and source < fates.size
      and fates[source] is :offered
      and (old room).count(draft[source]) > 0
  }

  var added = List<Addition>()
  for Placed { change, start } in placed {
    for source in change.new_from..change.new_to {
      if fates[source] is :offered and room.use_one(draft[source]) {
        added.push(Addition { source, before: start })
      }
    }
  }

  added
}

spec fn is_gone(paragraph: Paragraph, base: [Paragraph], present: [Paragraph]) -> Bool {
  base.has(paragraph) and not present.has(paragraph)
}

spec fn brings_none_back(
  added: [Addition],
  base: [Paragraph],
  draft: [Paragraph],
  present: [Paragraph],
) -> Bool {
  every addition in added {
    0 <= addition.source < draft.size and not is_gone(draft[addition.source], base, present)
  }
}

spec fn has_none_gone(room: Tally, base: [Paragraph], present: [Paragraph]) -> Bool {
  every paragraph: Paragraph {
    if is_gone(paragraph, base, present) { room.count(paragraph) <= 0 }
  }
}
