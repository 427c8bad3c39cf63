import server/scenarios { HostProcess, run_command, wait, write_file }
import ./main as handover
import ./newsroom {
  Keyboards, Typed, desk, draft, draft_file, fake_editor, from_turn, keys, open, story, stranded,
}
import ./paragraphs

with Keyboards = Typed.new()

const headline = "Flood hits town"
const twelve = "Twelve people were hurt."
const two = "Two people were hurt."
const river = "The river rose overnight."
const bridge = "The bridge is closed."

fn text_of(paragraphs: [Str]) -> Text { paragraphs.join("\n\n") + "\n" }

fn in_newsroom(scene: fn()) {
  first_version = text_of([headline, twelve, river])
  files: [(Str, [u8])] = [("flood.md", first_version.bytes)]
  scenarios.run(
    handover.main,
    autostart: false,
    files: files,
    other_programs: _ => fake_editor(),
    scene,
  )
}

fn yield_turn(turn: Int) { expect run_command(from_turn(turn, "yield")).exit_code == 0 }

fn ann_hands_over(text: Str) {
  _ = open("Ann")
  write_file(draft_file(1), text)
  yield_turn(1)
}

fn bob_corrects() -> HostProcess {
  bob = open("Bob", "--from-saved --rank correction")
  keys("Bob", "change Twelve Two; write; exit 0")
  expect bob.exit_code() == 0
  bob
}

fn parked() -> List<Text> {
  desk().lines().filter_map(line => copy line.strip_prefix("  parked: "))
}

test "a correction of the saved story parks the draft, whether it was written or typed"
    with scenarios {
  in_newsroom(() => {
    _ = open("Ann", "--idle 0s")
    keys("Ann", "add Police have arrested TK; {each("write", "pause")}")
    bob = open("Bob", "--from-saved --rank correction")
    expect draft(2) == story() and bob.stderr().contains("Ann's draft from turn 1 is parked")

    keys("Bob", "change Twelve Two; write")
    expect run_command(from_turn(2, "save")).exit_code == 0
    expect story() == text_of([headline, two, river])

    _ = open("Cy", "--deadline 1h")
    expect desk().lines()[2..] == [
      "  waiting 1: Cy (routine, asked to wait a moment)",
      "  parked: Ann's draft from turn 1",
      "  stranded {paragraphs.label("Police have arrested TK".bytes)}, by Ann in turn 1:",
      "    | Police have arrested TK",
    ]
  })
}

test "a draft that wouldn't be carried isn't parked" with scenarios {
  in_newsroom(() => {
    _ = open("Ann", "--idle 0s")
    keys("Ann", "add {bridge}; write")
    how = each("saved", "discarded", "blank", "half written", "outdated")
    match how {
      "saved" => keys("Ann", "exit 0")
      "discarded" => keys("Ann", "exit 1")
      "blank" => keys("Ann", "clear; write")
      "half written" => keys("Ann", "write_slowly")
      else => write_file("flood.md", "Newer.\n")
    }

    bob = open("Bob", "--from-saved")
    wait(2s)
    expect draft(2) == story() and parked().is_empty() and not bob.stderr().contains("parked")
    expect bob.stderr().contains("isn't carried along") == (how is not "saved" | "discarded")
  })
}

test "a parked draft is named for its last turn, and its paragraphs for their writer"
    with scenarios {
  in_newsroom(() => {
    ann_hands_over(text_of([headline, twelve, river, bridge]))
    _ = open("Cy")
    keys("Cy", "exit 0")
    _ = bob_corrects()
    expect parked() == ["Cy's draft from turn 2"]
    expect stranded() == [bridge] and desk().contains("by Ann in turn 1")
  })
}
