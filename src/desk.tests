// What `handover desk` prints, through the real main.
import file_details
import server/scenarios { run_command, write_file }
import ./newsroom {
  Keyboards, Typed, desk, draft, draft_file, flood_story, in_newsroom, keys, open, yield_turn,
}

with Keyboards = Typed.new()

test "the desk sees who has each story, and who is waiting" with scenarios {
  in_newsroom(() => {
    write_file("budget.md", "")
    _ = open("Ann")
    _ = open("Bob")
    _ = open("Cy", "--rank correction --deadline 10s")
    open("Di", story_name: "fire.md").signal(:kill)

    // Ann began just under 2 s ago, and Cy's request reached the ledger just under 1 s ago. Times
    // are rounded down.
    expect desk() == """
      budget.md: free
      fire.md: free, since Di was cut off (turn 1)
      flood.md: Ann has it (routine, turn 1, for 1s)
        next deadline in 39s
        waiting 1: Cy (correction, asked to wait a moment)
        waiting 2: Bob (routine, asked to wait a moment)

      """
    expect run_command("desk budget.md nothing.md").exit_code == 1
  })
}

test "a turn that can't be read is reported, and hides no other" with scenarios {
  in_newsroom(() => {
    for name in ["Ann", "Bob"] {
      _ = open(name)
      keys(name, "add {name}\u{1b}[2J; write; exit 1")
    }

    write_file(".flood.md.handover/turns/2/author", "?")
    result = run_command("desk")
    expect result.exit_code == 1 and result.stderr.contains("turn 2")
    expect result.stdout.ends_with("| Ann\u{fffd}[2J\n")
  })
}

test "a holder's draft that can't be read hides no stranded paragraph" with scenarios {
  in_newsroom(() => {
    _ = open("Ann", "--idle 0s")
    keys("Ann", "add Carried.; write")
    _ = open("Bob")
    file = draft_file(2)
    scenarios.main_host().edit_disk((edit disk) => { disk.denied.push(file) })

    result = run_command("desk")
    expect result.exit_code == 1 and result.stderr.contains("turn 2")
    expect result.stdout.ends_with("| Carried.\n")
  })
}

test "the desk doesn't read a file that nobody has opened" with scenarios {
  in_newsroom(() => {
    write_file("video.mp4", "Frames.\n")
    file_details.chmod("video.mp4", 0o200)
    expect desk() == "flood.md: free\nvideo.mp4: free\n"
  })
}

test "a file whose name is too long for a story doesn't fail the desk" with scenarios {
  in_newsroom(() => {
    name = "x".repeat(250)
    write_file(name, "")
    expect desk() == "flood.md: free\n"
    expect run_command("desk {name}").exit_code == 1
  })
}

test "named stories are shown in the order given, and a missing one hides no other" with scenarios {
  in_newsroom(flood_story, () => {
    for name in ["a.md", "b.md"] { write_file(name, "Lead.\n") }
    result = run_command("desk b.md nothing.md a.md")
    expect result.stdout == "b.md: free\na.md: free\n"
    expect result.exit_code == 1 and result.stderr.contains("nothing.md")
  })
}

test "a paragraph's lines share a label, and a tab is only spaces on the desk" with scenarios {
  in_newsroom(flood_story, () => {
    roads = "Roads shut:\n\tMill Lane"
    _ = open("Ann")
    keys("Ann", "add {roads}; write")
    yield_turn(1)
    expect desk().lines()[1..] == [
      "  stranded {paragraphs.label(roads.bytes)}, by Ann in turn 1:",
      "    | Roads shut:",
      "    |     Mill Lane",
    ]

    _ = open("Cy")
    expect draft(2) == "{flood_story}\n{roads}\n"
  })
}
