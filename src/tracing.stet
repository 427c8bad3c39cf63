// Reads the parked drafts, and traces their changes through the later turns.
import ./draft { Draft }
import ./history { History }
import ./paragraphs { Paragraph, split_skipping_bom }
import ./parcel { Parcel }
import ./roster { Parked, Roster, Turn }
import ./story { Story }
import ./versions { Versions, check_none_deleted }

pub data Trace { parked: Parked, past: Past }

pub type Past = known(History) | unknown(why: Text)

// Finds every parked draft's history, in one pass over the later turns. A turn that can't be read
// may have published anything, so the drafts from before it have none.
pub fn trace_all(story: Story, roster: Roster, current: [u8]) -> List<Trace> {
  // Each draft has a trace, and its past is only unknown if something couldn't be read.
  claim result.size == roster.parked.size
  claim every at, one in result { one.parked == roster.parked[at] }
  claim every one in result { is_faithful(one) }

  // No later turn is passed over.
  claim every one in result {
    if one.past is :known(_) {
      every turn in one.parked.turn + 1..roster.last_turn() {
        versions.left_by(turn: turn) returned _
      }
    }
  }

  var traces = List<Trace>()
  for parked in roster.parked {
    invariant every one in traces { is_faithful(one) }

    traces.push(Trace.begin(story, roster, parked))
  }

  oldest = roster.parked.map(parked => parked.turn).min() else return traces
  var since = Versions.between(story, oldest, roster.last_turn(), current)
  {
    while since.next() is some(version) {
      invariant since.after == oldest and since.turn <= roster.last_turn()
      invariant every turn in since.turn..roster.last_turn() {
        versions.left_by(turn: turn) returned _
      }

      invariant if since.last_text is some(text) {
        any versions.left_by(_, turn, _) returned some(left) { turn >= since.turn and left == text }
      }

      invariant every one in traces { one.parked.turn >= oldest and is_faithful(one) }

      add_version(edit traces, since.turn, version)
    }
  } catch e {
    for edit one in traces {
      if one.parked.turn < since.turn { one.past = :unknown("{e}") }
    }

    prove every one in traces { one.past is :unknown(_) or one.parked.turn >= since.turn }
    prove every turn in since.turn + 1..roster.last_turn() {
      versions.left_by(turn: turn) returned _
    }
  }

  traces
}

fn Trace.begin(story: Story, roster: Roster, parked: Parked) -> Trace {
  {
    check_none_deleted(story, roster, parked)
    Trace { parked, past: :known(History.new(read_parked(story, parked))) }
  } catch e {
    Trace { parked, past: :unknown("{e}") }
  }
}

fn read_parked(story: Story, parked: Parked) -> Parcel {
  parcel.load(Draft.open_existing(story, parked.turn), parked.by)
}

// `version` is the story as that turn left it, which only concerns the drafts from before.
fn add_version(edit traces: List<Trace>, turn: Int, version: [Paragraph]) {
  claim traces.size == (old traces).size
  claim every at, one in traces { has_gained(one, (old traces)[at], turn, version) }

  for edit one in traces {
    if one.parked.turn >= turn { continue }
    if edit one.past is :known(history) { history.add(version) }
  }
}

spec fn has_gained(one: Trace, was: Trace, turn: Int, version: [Paragraph]) -> Bool {
  one.parked == was.parked
    and if was.past is :known(before) {
      one.past is :known(history)
        and history.stored == before.stored
        and identical(history.edits, before.edits)
        and every paragraph: Paragraph {
          history.published_new.has(paragraph)
            == (before.published_new.has(paragraph)
              or (turn > one.parked.turn
                and before.edits.new.has(paragraph)
                and version.has(paragraph)))
        }
    } else {
      one.past is :unknown(_)
    }
}

// A known history is that draft's. Its published paragraphs are just those of its new ones that a
// later turn was found to have left in the story.
spec fn is_faithful(one: Trace) -> Bool {
  if one.past is :known(history) {
    read_parked(parked: one.parked) returned history.stored and every paragraph: Paragraph {
      history.published_new.has(paragraph)
        == (history.edits.new.has(paragraph) and was_left_after(one.parked.turn, paragraph))
    }
  } else {
    is_obstructed(one.parked)
  }
}

spec fn was_left_after(drafted: Turn, paragraph: Paragraph) -> Bool {
  any versions.left_by(_, turn, _) returned some(text) {
    turn > drafted and split_skipping_bom(text).has(paragraph)
  }
}

// The draft or a later turn was found to be missing or unreadable.
pub spec fn is_obstructed(parked: Parked) -> Bool {
  read_parked(parked: parked) failed _
    or check_none_deleted(parked: parked) failed _
    or any versions.left_by(_, turn, _) failed _ { turn > parked.turn }
}
