// Moves a story from one holder to the next. There's no daemon, so every running session does this
// work for all of them, and any can finish what another began.
import unix { Process }
import ./ledger { Ledger }
import ./roster { Millis, Roster }
import ./session
import ./story { Story }

// This clock doesn't jump when the date is set, and runs on while the machine sleeps. It starts
// again at boot, but no session from before then is alive.
pub fn now() -> Millis {
  claim any Process.read_clock(clock) returned nanos {
    clock is :since_boot and result == nanos / 1_000_000
  }

  Process.read_clock(:since_boot) / 1_000_000
}

// Returns the roster as it will be once its dead sessions have been noticed. It changes nothing.
pub fn living_roster(story: Story) -> Roster {
  var roster = copy Ledger.load(story).roster
  for id in roster.sessions() {
    if not session.is_alive(story, id) { roster.drop_dead(id) }
  }

  roster
}

pub fn drop_dead_sessions(story: Story, edit roster: Roster) {
  for id in roster.sessions() {
    if not session.is_alive(story, id) {
      _ = session.fence(story, id)  // This only tidies up. A holder is fenced before the grant.
      roster.drop_dead(id)
    }
  }
}

// Makes whatever changes are due. The end of a turn is saved before its holder is fenced, so that
// a holder who asks for a moment just in time isn't left with a story that it can't save.
pub fn advance(story: Story, edit ledger: Ledger) {
  ledger.change(story, (edit roster) => {
    drop_dead_sessions(story, edit roster)
    roster.start_deadlines(now())
    roster.enforce_deadlines(now())
  })

  ledger.change(story, (edit roster) => fence_and_grant(story, edit roster))
}

// The claim in main.stet holds every grant to this order.
fn fence_and_grant(story: Story, edit roster: Roster) {
  if roster.seat is :released(former, _) and not session.fence(story, former.who.session) { return }
  roster.grant(now())
}
