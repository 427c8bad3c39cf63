// Deletions of the hidden folder, in part and as a whole, through the real main.
import io
import sim
import tasks
import server/scenarios { HostProcess, read_file, run_command, wait }
import ./newsroom {
  Keyboards, Typed, delete_hidden_folder, desk, draft, edit_as, from_turn, in_newsroom, keys, open,
  story, stranded, suspend_at_each, type_ahead, yield_turn,
}

with Keyboards = Typed.new()

fn turn_of(process: HostProcess) -> Int {
  told = process.stderr()
  rest = told.cut_text("as turn ").1 else panic("the story was opened")
  rest[..rest.skip(0, ascii_set("0123456789"))].to_int() else panic("it has a number")
}

// That colleague gives their editor the commands, yields and quits. Returns what they started from.
fn hands_over(name: Str, commands: Str, options: Str = "") -> Text? {
  turn = turn_of(open(name, options))
  opened = draft(turn)
  keys(name, commands)
  yield_turn(turn)
  keys(name, "exit 0")
  opened
}

fn remove_ledger() { io.remove_tree("./.flood.md.handover/ledger") }

test "once the ledger is gone, the last holder's draft is carried and not an older one"
    with scenarios {
  in_newsroom(() => {
    _ = hands_over("Ann", "add Police have arrested Smith.; write")
    _ = open("Ann")
    keys("Ann", "change Smith someone; write; exit 0")
    corrected = story()
    remove_ledger()

    if each(true, false) {
      _ = hands_over("Ann", "add The bridge is closed.; write")
    } else {
      _ = open("Ann")
      keys("Ann", "add The bridge is closed.; write; exit 0")
    }

    expect draft(turn_of(open("Cy"))) == "{corrected}\nThe bridge is closed.\n"
  })
}

// Leaves turns with sealed and parked drafts, which could all still be merged into the story. The
// last holder has taken their paragraphs out again.
fn leave_old_drafts() {
  _ = hands_over("Ann", "add Old one.; write")
  _ = hands_over("Bob", "add Old two.; write", "--from-saved")
  _ = hands_over("Cy", "replace Lead.; write")
}

// Nothing from before comes back, and drafts are carried, parked and resumed as usual.
fn expect_fresh_start() {
  expect hands_over("Di", "add New one.; write") == "Lead.\n"
  expect hands_over("Ed", "add New two.; write", "--from-saved") == "Lead.\n"
  _ = open("Flo")
  keys("Flo", "write; exit 0")
  expect story() == "Lead.\n\nNew two.\n\nNew one.\n"
}

test "however many of the ledger's last entries are deleted, no old draft returns" with scenarios {
  set_time_limit(120s)
  in_newsroom(() => {
    leave_old_drafts()
    ledger = io.Folder.open_to_edit("./.flood.md.handover/ledger")
    entries = ledger.list_names().size
    kept = each(0..=15)
    expect entries <= 15  // So every length is tried.
    for entry in kept + 1..=entries { ledger.remove("{entry}") }
    expect_fresh_start()
    expect stranded().all(paragraph => paragraph.starts_with("Old"))
  })
}

test "whatever else is deleted with the ledger, no old draft returns" (picks: List<u8>)
    with scenarios {
  set_time_limit(120s)
  in_newsroom(() => {
    leave_old_drafts()
    remove_ledger()
    hidden = io.Folder.open_to_edit("./.flood.md.handover")
    for pick in picks.first_items(12) {
      left = hidden.walk("", _ => true)
      if not left.is_empty() { hidden.remove_tree(left[pick % left.size].name) }
    }

    expect_fresh_start()
    expect stranded().is_empty()
  })
}

test "whichever later turns are deleted, a parked draft doesn't undo their corrections"
    with scenarios {
  in_newsroom(() => {
    _ = hands_over("Ann", "add Smith.; write")
    for commands in ["add Flood.", "add Smith.", "change Smith Someone"] {
      _ = open("Bob", "--from-saved")
      keys("Bob", "{commands}; write; exit 0")
    }

    for turn in 2..=4 {
      if each(false, true) { io.remove_tree("./.flood.md.handover/turns/{turn}") }
    }

    expect draft(turn_of(open("Cy"))) == "Lead.\n\nFlood.\n\nSomeone.\n"
  })
}

test "wherever a session is suspended as the ledger is deleted, it spoils no later turn"
    with scenarios {
  set_time_limit(120s)
  run_as_written()
  in_newsroom(() => {
    _ = hands_over("Ann", "add Old one.; write")
    type_ahead("Bob", "add Old two.; write; exit 0")
    (_, paused) = suspend_at_each(
      500,
      () => edit_as("Bob"),
      () => {
        if not desk().contains("Bob") { return none }
        remove_ledger()
        saved = story()
        expect hands_over("Cy", "add New one.; write") == saved
        some(saved)
      },
    )

    if paused is some(some(saved)) {
      expect story() == saved and draft(turn_of(open("Di"))) == "{saved}\nNew one.\n"
    }
  })
}

test "colleagues who arrive at once after a deletion each get a turn" with scenarios {
  in_newsroom(() => {
    leave_old_drafts()
    remove_ledger()
    names: [Str] = ["Di", "Ed", "Flo"]
    for name in names { type_ahead(name, "add {name} wrote.; write; exit 0") }

    sim.set_max_delay(1s)
    results = simulate(only: [], () => tasks.map(names, name => edit_as(name)))
    expect results.all(result => result.exit_code == 0)
    expect story().count("wrote.") == 3 and not story().contains("Old")
  })
}

test "a waiting session doesn't outlive the hidden folder, or end a later turn" with scenarios {
  in_newsroom(() => {
    ann = open("Ann")
    bob = open("Bob", "--deadline 10m")
    delete_hidden_folder()
    _ = open("Cy")
    wait(2s)
    expect desk() == "flood.md: Cy has it (routine, turn 1, for 2s)\n" and bob.exit_code() == 3
    expect ann.exit_code() is none and ann.stderr().contains("Keep your text elsewhere")
  })
}

// Deletes the hidden folder, or all that's in it, and lets Cy have the story and Di wait for it.
// Returns their sessions, which are suspended so that they change nothing.
fn start_afresh() -> List<HostProcess> {
  if each(true, false) {
    delete_hidden_folder()
  } else {
    io.make_folders("./.flood.md.handover")
    for name in io.list_names("./.flood.md.handover") {
      io.remove_tree("./.flood.md.handover/{name}")
    }
  }

  cy = open("Cy")
  keys("Cy", "add Cy wrote.; write")
  sessions: List<HostProcess> = [cy, open("Di", "--deadline 10h")]
  for process in sessions { process.signal(:stop) }
  sessions
}

// Each file and folder on the desk, with what's in it.
fn every_file() -> List<(Text, Text?)> {
  io.walk(".", _ => true).map(entry => {
    (copy entry.name, if entry.stat.kind is :file { read_file(entry.name) } else { none })
  })
}

// Suspends a command of Ann's at each file operation, and has the hidden folder deleted meanwhile.
// Returns its exit code, or none if it had finished or she hadn't yet asked for the story.
fn exit_code_after_deletion(command: Str, limit: Int) -> Int? {
  (result, paused) = suspend_at_each(
    limit,
    () => run_command(command),
    () => {
      if not desk().contains("Ann") { return none }
      some((start_afresh(), every_file()))
    },
  )

  (sessions, files) = try try paused
  expect every_file() == files

  for process in sessions { process.signal(:cont) }
  keys("Cy", "exit 0")
  expect sessions[0].exit_code() == 0 and sessions[1].stderr().contains("as turn 2, after Cy")

  // She's only told that it was saved if it was, before the deletion.
  if result.stderr.contains("handover: saved") { expect story().contains("Ann wrote.") }
  result.exit_code
}

test "wherever a session is suspended, it changes nothing after a deletion" with scenarios {
  set_time_limit(120s)
  run_as_written()
  in_newsroom(() => {
    type_ahead("Ann", "add Ann wrote.; write; exit 0")
    if exit_code_after_deletion("USER=Ann edit flood.md", 400) is some(code) {
      expect code == 3 or (code == 0 and story().contains("Ann wrote."))
    }
  })
}

test "wherever a save, a hold or a yield is suspended, it changes nothing after a deletion"
    with scenarios {
  set_time_limit(120s)
  run_as_written()
  in_newsroom(() => {
    ann = open("Ann")
    keys("Ann", "add Ann wrote.; write")
    ann.signal(:stop)
    command = each("save", "hold 10m", "yield")
    if exit_code_after_deletion(from_turn(1, command), 150) is some(code) {
      expect code == 3 or (code == 0 and command == "save" and story().contains("Ann wrote."))
    }
  })
}

test "wherever a takeover is suspended, it changes nothing after a deletion" with scenarios {
  set_time_limit(120s)
  run_as_written()
  in_newsroom(() => {
    bob = open("Bob")
    keys("Bob", "add Bob wrote.; write")
    bob.signal(:kill)
    type_ahead("Ann", "exit 0")
    if exit_code_after_deletion("USER=Ann edit flood.md", 400) is some(code) { expect code == 3 }
  })
}

test "a former holder is told of a deletion too, and can't save or yield a later turn"
    with scenarios {
  in_newsroom(() => {
    ann = open("Ann")
    late = from_turn(1, each("save", "hold 10m", "yield"))
    yield_turn(1)
    wait(1s)
    delete_hidden_folder()
    expect run_command(late).exit_code == 3 and not io.exists("./.flood.md.handover")

    _ = start_afresh()
    files = every_file()
    expect run_command(late).exit_code == 3 and every_file() == files
    expect ann.exit_code() is none and ann.stderr().count("Keep your text elsewhere") == 1

    (command, code) = each(("exit 0", 3), ("exit 1", 1))
    keys("Ann", command)
    expect ann.exit_code() == code and every_file() == files
  })
}
