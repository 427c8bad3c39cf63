// Deletions of the hidden folder that leave some of it behind, through the real main.
import io
import server/scenarios { HostProcess, run_command }
import ./main as handover
import ./newsroom { Keyboards, Typed, draft, fake_editor, from_turn, keys, open, story }

with Keyboards = Typed.new()

fn in_newsroom(scene: fn()) {
  files: [(Str, [u8])] = [("flood.md", "Lead.\n")]
  scenarios.run(
    handover.main,
    autostart: false,
    files: files,
    other_programs: _ => fake_editor(),
    scene,
  )
}

fn turn_of(process: HostProcess) -> Int {
  told = process.stderr()
  rest = told.cut_text("as turn ").1 else panic("the story was opened")
  rest[..rest.skip(0, ascii_set("0123456789"))].to_int() else panic("it has a number")
}

// That colleague gives their editor the commands, yields and quits. Returns what they started from.
fn hands_over(name: Str, commands: Str, options: Str = "") -> Text? {
  turn = turn_of(open(name, options))
  opened = draft(turn)
  keys(name, commands)
  expect run_command(from_turn(turn, "yield")).exit_code == 0
  keys(name, "exit 0")
  opened
}

fn remove_ledger() { io.remove_tree("./.flood.md.handover/ledger") }

test "once the ledger is gone, the last holder's draft is carried and not an older one"
    with scenarios {
  in_newsroom(() => {
    _ = hands_over("Ann", "add Police have arrested Smith.; write")
    _ = open("Ann")
    keys("Ann", "change Smith someone; write; exit 0")
    corrected = story()
    remove_ledger()

    if each(true, false) {
      _ = hands_over("Ann", "add The bridge is closed.; write")
    } else {
      _ = open("Ann")
      keys("Ann", "add The bridge is closed.; write; exit 0")
    }

    expect draft(turn_of(open("Cy"))) == "{corrected}\nThe bridge is closed.\n"
  })
}
