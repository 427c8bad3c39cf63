// Deletions of the hidden folder that leave some of it behind, through the real main.
import io
import sim
import tasks
import server/scenarios { HostProcess }
import ./newsroom {
  Keyboards, Typed, desk, draft, edit_as, in_newsroom, keys, open, story, stranded, suspend_at_each,
  type_ahead, yield_turn,
}

with Keyboards = Typed.new()

fn turn_of(process: HostProcess) -> Int {
  told = process.stderr()
  rest = told.cut_text("as turn ").1 else panic("the story was opened")
  rest[..rest.skip(0, ascii_set("0123456789"))].to_int() else panic("it has a number")
}

// That colleague gives their editor the commands, yields and quits. Returns what they started from.
fn hands_over(name: Str, commands: Str, options: Str = "") -> Text? {
  turn = turn_of(open(name, options))
  opened = draft(turn)
  keys(name, commands)
  yield_turn(turn)
  keys(name, "exit 0")
  opened
}

fn remove_ledger() { io.remove_tree("./.flood.md.handover/ledger") }

test "once the ledger is gone, the last holder's draft is carried and not an older one"
    with scenarios {
  in_newsroom(() => {
    _ = hands_over("Ann", "add Police have arrested Smith.; write")
    _ = open("Ann")
    keys("Ann", "change Smith someone; write; exit 0")
    corrected = story()
    remove_ledger()

    if each(true, false) {
      _ = hands_over("Ann", "add The bridge is closed.; write")
    } else {
      _ = open("Ann")
      keys("Ann", "add The bridge is closed.; write; exit 0")
    }

    expect draft(turn_of(open("Cy"))) == "{corrected}\nThe bridge is closed.\n"
  })
}

// Leaves turns with sealed and parked drafts, which could all still be merged into the story. The
// last holder has taken their paragraphs out again.
fn leave_old_drafts() {
  _ = hands_over("Ann", "add Old one.; write")
  _ = hands_over("Bob", "add Old two.; write", "--from-saved")
  _ = hands_over("Cy", "replace Lead.; write")
}

// Nothing from before comes back, and drafts are carried, parked and resumed as usual.
fn expect_fresh_start() {
  expect hands_over("Di", "add New one.; write") == "Lead.\n"
  expect hands_over("Ed", "add New two.; write", "--from-saved") == "Lead.\n"
  _ = open("Flo")
  keys("Flo", "write; exit 0")
  expect story() == "Lead.\n\nNew two.\n\nNew one.\n"
}

test "however many of the ledger's last entries are deleted, no old draft returns" with scenarios {
  set_time_limit(120s)
  in_newsroom(() => {
    leave_old_drafts()
    ledger = io.Folder.open_to_edit("./.flood.md.handover/ledger")
    entries = ledger.list_names().size
    kept = each(0..=15)
    expect entries <= 15  // So every length is tried.
    for entry in kept + 1..=entries { ledger.remove("{entry}") }
    expect_fresh_start()
    expect stranded().all(paragraph => paragraph.starts_with("Old"))
  })
}

test "whatever else is deleted with the ledger, no old draft returns" (picks: List<u8>)
    with scenarios {
  set_time_limit(120s)
  in_newsroom(() => {
    leave_old_drafts()
    remove_ledger()
    hidden = io.Folder.open_to_edit("./.flood.md.handover")
    for pick in picks.first_items(12) {
      left = hidden.walk("", _ => true)
      if not left.is_empty() { hidden.remove_tree(left[pick % left.size].name) }
    }

    expect_fresh_start()
    expect stranded().is_empty()
  })
}

test "whichever later turns are deleted, a parked draft doesn't undo their corrections"
    with scenarios {
  in_newsroom(() => {
    _ = hands_over("Ann", "add Smith.; write")
    for commands in ["add Flood.", "add Smith.", "change Smith Someone"] {
      _ = open("Bob", "--from-saved")
      keys("Bob", "{commands}; write; exit 0")
    }

    for turn in 2..=4 {
      if each(false, true) { io.remove_tree("./.flood.md.handover/turns/{turn}") }
    }

    expect draft(turn_of(open("Cy"))) == "Lead.\n\nFlood.\n\nSomeone.\n"
  })
}

test "wherever a session is suspended as the ledger is deleted, it spoils no later turn"
    with scenarios {
  set_time_limit(120s)
  run_as_written()
  in_newsroom(() => {
    _ = hands_over("Ann", "add Old one.; write")
    type_ahead("Bob", "add Old two.; write; exit 0")
    (_, paused) = suspend_at_each(
      500,
      () => edit_as("Bob"),
      () => {
        if not desk().contains("Bob") { return none }
        remove_ledger()
        saved = story()
        expect hands_over("Cy", "add New one.; write") == saved
        some(saved)
      },
    )

    if paused is some(some(saved)) {
      expect story() == saved and draft(turn_of(open("Di"))) == "{saved}\nNew one.\n"
    }
  })
}

test "colleagues who arrive at once after a deletion each get a turn" with scenarios {
  in_newsroom(() => {
    leave_old_drafts()
    remove_ledger()
    names: [Str] = ["Di", "Ed", "Flo"]
    for name in names { type_ahead(name, "add {name} wrote.; write; exit 0") }

    sim.set_max_delay(1s)
    results = simulate(only: [], () => tasks.map(names, name => edit_as(name)))
    expect results.all(result => result.exit_code == 0)
    expect story().count("wrote.") == 3 and not story().contains("Old")
  })
}
