// Tells whether the person behind a session is there.
import file_details
import io
import unix { Terminal }
import ./draft { Draft }

// Someone has been active if they have typed at the terminal, or if their editor has written the
// draft or a swap file beside it. A time that's far in the future, as after the date was set back,
// doesn't count.
pub fn was_active_within(time: Duration, draft: Draft) -> Bool {
  now = Clock.now()
  is_recent = draft.write_times().any(written => (now - written).abs() < time)
  is_recent or (last_keystroke() is some(typed) and (now - typed).abs() < time)
}

// The kernel notes when a terminal was last read, to within 8 seconds. w(1) shows the same time.
fn last_keystroke() -> Moment? {
  if not Terminal.is_terminal(:input) { return none }

  // After su, the terminal may be another user's. The draft's times then have to do.
  terminal = file_details.metadata("/dev/stdin", true) catch io.Error { reason: :denied, .. } {
    none
  }

  terminal?.accessed.moment()
}
