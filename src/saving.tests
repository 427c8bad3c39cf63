// What a save publishes and what it refuses, through the real main.
import server/scenarios { CommandResult, run_command, start_command, wait, write_file }
import ./newsroom {
  Keyboards, Typed, desk, draft, draft_file, from_turn, in_newsroom, keys, kill_at_each, open,
  story, stranded, suspend_at_each, yield_turn,
}

with Keyboards = Typed.new()

test "a change from outside isn't overwritten" with scenarios {
  in_newsroom(() => {
    ann = open("Ann")
    write_file("flood.md", "Restored.\n")
    keys("Ann", "add Second.; write; exit 0")
    expect story() == "Restored.\n" and ann.exit_code() == 1
  })
}

test "a holder can save and carry on, until the turn is over" with scenarios {
  in_newsroom(() => {
    _ = open("Ann")
    keys("Ann", "add First.; write")
    expect run_command(from_turn(1, "save")).exit_code == 0 and story() == "Lead.\n\nFirst.\n"

    keys("Ann", "add Second.; write")
    bob = open("Bob", "--deadline 1h")
    yield_turn(1)
    wait(1s)
    expect draft(2) == "Lead.\n\nFirst.\n\nSecond.\n" and bob.stderr().contains("after Ann yielded")

    expect run_command(from_turn(1, each("save", "yield"))).exit_code == 3
    expect story() == "Lead.\n\nFirst.\n"
    expect run_command(from_turn(2, "save")).exit_code == 0 and story() == draft(2)
  })
}

test "a draft isn't saved while it's being written, or once it's empty" with scenarios {
  in_newsroom(() => {
    ann = open("Ann")
    keys("Ann", "replace Flood hits city; write_slowly")
    refused = run_command(from_turn(1, "save"))
    expect refused.exit_code == 1 and refused.stderr.contains("still being written")
    expect story() == "Lead.\n"

    keys("Ann", "finish")
    expect run_command(from_turn(1, "save")).exit_code == 0 and story() == "Flood hits city\n"

    keys("Ann", "clear; write; exit 0")
    expect ann.wait_for_exit(1s) == 1 and ann.stderr().contains("is empty")
    expect story() == "Flood hits city\n" and stranded().is_empty()
  })
}

test "wherever in a save the editor begins to write, only a whole draft is saved" with scenarios {
  run_as_written()
  in_newsroom(() => {
    ann = open("Ann")
    keys("Ann", "add First.; write; add Second.")
    ann.signal(:stop)
    (save, paused) = suspend_at_each(
      150,
      () => run_command(from_turn(1, "save")),
      () => keys("Ann", "write_slowly"),
    )
    expect save.exit_code is 0 | 1
    expect story() == if save.exit_code == 0 { "Lead.\n\nFirst.\n" } else { "Lead.\n" }
  })
}

test "a save waits half a second for the editor to finish" with scenarios {
  in_newsroom(() => {
    _ = open("Ann")
    keys("Ann", "add Second.; write_slowly")
    save = start_command(from_turn(1, "save"))
    (time, code, saved) = each((440ms, 0, "Lead.\n\nSecond.\n"), (700ms, 1, "Lead.\n"))
    wait(time)
    keys("Ann", "finish")
    expect save.exit_code() == code and story() == saved
  })
}

test "no kind of white space is saved as the story, or carried" with scenarios {
  in_newsroom(() => {
    ann = open("Ann")
    write_file(
      draft_file(1),
      each("", "\n", " \t\r\n", "\u{b}\u{c}", "\u{a0}\u{3000}", "\u{feff}\n"),
    )
    expect run_command(from_turn(1, "save")).exit_code == 1 and desk().contains("Ann has it")

    keys("Ann", "exit 0")
    expect ann.wait_for_exit(1s) == 1 and story() == "Lead.\n"
    _ = open("Bob")
    wait(1s)
    expect draft(2) == "Lead.\n"
  })
}

test "a turn that's over is reported as that, whatever state its draft is in" with scenarios {
  in_newsroom(() => {
    _ = open("Ann")
    yield_turn(1)
    keys("Ann", each("clear; write", "add Late.; write_slowly"))
    expect run_command(from_turn(1, "save")).exit_code == 3
  })
}

test "an unchanged draft has nothing new to save, even if it's empty or open" with scenarios {
  in_newsroom(() => {
    (text, commands) = each(("", "write"), ("Lead.\n", "add Ab; write_slowly"))
    write_file("flood.md", text)
    _ = open("Ann")
    keys("Ann", commands)
    expect run_command(from_turn(1, "save"))
      == CommandResult { stderr: "handover: nothing new to save\n" }
  })
}

test "a save that's killed anywhere doesn't stop the session's next" with scenarios {
  in_newsroom(() => {
    ann = open("Ann")
    keys("Ann", "add First.; write")
    ann.signal(:stop)
    _ = kill_at_each(150, from_turn(1, "save"))

    ann.signal(:cont)
    keys("Ann", "add Second.; write; exit 0")
    expect ann.exit_code() == 0 and story() == "Lead.\n\nFirst.\n\nSecond.\n"
  })
}

test "wherever a save is suspended, a second save of its turn ends up as the story" with scenarios {
  in_newsroom(() => {
    ann = open("Ann")
    keys("Ann", "add First.; write")
    ann.signal(:stop)

    newer = "Lead.\n\nFirst.\n\nSecond.\n"
    (first, second) = suspend_at_each(
      150,
      () => run_command(from_turn(1, "save")),
      () => {
        write_file(draft_file(1), newer)
        save = start_command(from_turn(1, "save"))
        wait(1s)
        save
      },
    )

    if second is some(save) {
      expect first.exit_code == 0 and save.wait_for_exit(1m) == 0 and story() == newer

      // The turn still knows the story for its own, so it can go on saving.
      ann.signal(:cont)
      keys("Ann", "add Third.; write; exit 0")
      expect ann.exit_code() == 0 and story() == "Lead.\n\nFirst.\n\nThird.\n"
    }
  })
}
