// The roster on disk, which every session of a story reads and changes.
//
// No lock guards it, since a process that was suspended with that lock would hold up the very
// takeover that's meant to get past it. Instead each change is a new numbered file, and the kernel
// lets only one process have each number. The others read it, and decide again.
//
// Old entries must stay. If one were removed, a process that had slept through it could take its
// number, and believe that its change had counted.
import codec
import io
import json
import ./roster { Roster }
import ./story { Story, damaged }

// The roster as of entry number `entry`, which is 0 before the first change.
pub type Ledger { pub readonly roster: Roster, entry: Int }

fn read_entry(story: Story, entry: Int) -> Roster {
  name = "{entry}"
  roster = json.decode_saved<Roster>(story.ledger.read(name)) catch json.Error(e) {
    fail damaged(story.ledger, name, "{e}")
  }

  // Each request and each turn takes an entry of its own.
  if [roster.last_ticket, roster.last_turn() - roster.forgotten, roster.opened].any(
    count => count > entry
  ) {
    fail damaged(story.ledger, name, "it counts more requests or turns than the ledger has entries")
  }

  roster
}

pub fn Ledger.load(story: Story) -> Ledger {
  entries = story.ledger.list_names().filter_map(name => name.to_int())
  entry = entries.max() else return Ledger { roster: Roster.new(), entry: 0 }
  Ledger { roster: read_entry(story, entry), entry }
}

// Catches up with what other processes have changed.
pub fn Ledger.refresh(edit self, story: Story) {
  var latest = @entry
  while story.ledger.exists("{latest + 1}") { latest += 1 }
  if latest != @entry {
    self = Ledger { roster: read_entry(story, latest), entry: latest }
  }
}

// Applies `decide` to the latest roster, and saves the result durably if it differs. `decide` is
// called again whenever another process gets in first.
pub fn Ledger.change<E>(edit self, story: Story, decide: fn(edit Roster) fails E) {
  loop {
    @refresh(story)
    var roster = copy @roster
    decide(edit roster)
    if roster == @roster { return }
    if add_entry(story, @entry + 1, roster) {
      self = Ledger { roster, entry: @entry + 1 }
      return
    }
  }
}

// Returns false if that number is taken. `save_new` won't do here, since it refuses while another
// process's save of the name is under way, and that process may be suspended.
fn add_entry(story: Story, entry: Int, roster: Roster) -> Bool {
  name = "{entry}"
  staged = story.path("staging/{codec.hex(Random.bytes(16))}")
  story.ledger.stage(
    name,
    "{json.encode(roster)}\n",
    at: staged,
    durable: false,
    drafts: story.desk,
  )
  story.desk.rename_new(staged, name, into: story.ledger) catch e {
    story.desk.remove(staged, durable: false)
    if e.reason is :exists { return false }
    fail e
  }

  true
}
