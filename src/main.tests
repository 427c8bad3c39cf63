import sim
import tasks
import server/scenarios {
  CommandResult, read_file, run_command, set_disk_fault, start_command, wait, write_file,
}
import ./newsroom {
  Keyboards, Typed, desk, draft, draft_file, edit_as, from_turn, in_newsroom, keys, kill_at_each,
  open, story, stranded, suspend_at, suspend_at_each, type_ahead, yield_turn,
}

with Keyboards = Typed.new()

test "the draft is saved when the editor exits, and not before" with scenarios {
  in_newsroom(() => {
    ann = open("Ann")
    keys("Ann", "add Second.; write")
    expect story() == "Lead.\n" and draft(1) == "Lead.\n\nSecond.\n"

    keys("Ann", "exit 0")
    expect story() == "Lead.\n\nSecond.\n" and ann.exit_code() == 0
    expect ann.stderr() == "handover: you have flood.md, as turn 1\nhandover: saved flood.md\n"
  })
}

test "a new story is created by its first save" with scenarios {
  in_newsroom(() => {
    _ = open("Ann", story_name: "fire.md")
    keys("Ann", "replace Smoke.; write; exit 0")
    expect read_file("fire.md") == "Smoke.\n"
  })
}

test "an editor that gives up saves nothing" with scenarios {
  in_newsroom(() => {
    ann = open("Ann")
    keys("Ann", "add Wrong.; write; exit 1")
    expect story() == "Lead.\n" and ann.exit_code() == 1
  })
}

test "a change from outside isn't overwritten" with scenarios {
  in_newsroom(() => {
    ann = open("Ann")
    write_file("flood.md", "Restored.\n")
    keys("Ann", "add Second.; write; exit 0")
    expect story() == "Restored.\n" and ann.exit_code() == 1
  })
}

test "corrections go first, and then routine edits in their order of arrival" with scenarios {
  in_newsroom(() => {
    _ = open("Ann")
    bob = open("Bob")
    _ = open("Cy", "--rank correction")
    _ = open("Di")
    _ = open("Ed", "--rank correction")
    expect bob.stderr().ends_with("asks for a moment, and you are number 3 in line\n")

    for name in ["Di", "Ed", "Bob", "Cy"] { keys(name, "add {name}; write; exit 0") }
    keys("Ann", "exit 0")
    wait(2s)
    expect story() == "Lead.\n\nCy\n\nEd\n\nBob\n\nDi\n"
  })
}

test "a name that isn't a file in the desk's folder is refused" with scenarios {
  in_newsroom(() => {
    expect run_command("edit {each("../flood.md", "a/b", ".flood.md.handover")}").exit_code == 2
    expect run_command("edit flood.md --deadline 0s").exit_code == 2
  })
}

test "a wrapper whose user went to lunch yields at once, and leaves the editor open"
    with scenarios {
  in_newsroom(() => {
    ann = open("Ann")
    keys("Ann", "add Unsaved.; write")
    wait(2m)
    bob = open("Bob", "--deadline 1h")
    wait(500ms)
    expect draft(2) == "Lead.\n\nUnsaved.\n" and bob.stderr().contains("after Ann yielded")
    expect ann.exit_code() is none and ann.stderr().contains("has been handed over")
  })
}

test "a wrapper whose user is working gets one moment past the deadline" with scenarios {
  in_newsroom(() => {
    ann = open("Ann")
    bob = open("Bob", "--deadline 10s")
    expect ann.stderr().contains("Bob wants flood.md (routine), and takes it within 40s")
    expect bob.stderr().contains("Ann has flood.md and asks for a moment")

    wait(37s)
    keys("Ann", "add Just in time.; write")
    expect draft(2) is none
    wait(3s)
    expect draft(2) == "Lead.\n\nJust in time.\n"
  })
}

test "a routine edit waits for a correction for as long as it's being worked on" with scenarios {
  in_newsroom(() => {
    _ = open("Ann", "--rank correction --idle 1m")
    _ = open("Bob", "--deadline 1s")
    wait(50s)
    keys("Ann", "write")
    wait(55s)
    expect draft(2) is none
    wait(6s)
    expect draft(2) == "Lead.\n"
  })
}

test "nothing is yielded to a colleague who has stopped waiting" with scenarios {
  in_newsroom(() => {
    ann = open("Ann", "--idle 10s")
    open("Bob", "--deadline 1s").signal(:int)
    wait(40s)
    keys("Ann", "add Second.; write; exit 0")
    expect ann.exit_code() == 0 and story() == "Lead.\n\nSecond.\n"
  })
}

test "a wrapper that can't write its answer keeps the editor running" with scenarios {
  in_newsroom(() => {
    ann = open("Ann", "--idle 10s")
    _ = open("Bob")
    set_disk_fault(:full)
    wait(12s)
    expect ann.exit_code() is none and ann.stderr().contains("can't answer requests")

    set_disk_fault(:ok)
    wait(1s)
    expect draft(2) == "Lead.\n"
  })
}

test "a holder can save and carry on, until the turn is over" with scenarios {
  in_newsroom(() => {
    _ = open("Ann")
    keys("Ann", "add First.; write")
    expect run_command(from_turn(1, "save")).exit_code == 0 and story() == "Lead.\n\nFirst.\n"

    keys("Ann", "add Second.; write")
    bob = open("Bob", "--deadline 1h")
    yield_turn(1)
    wait(1s)
    expect draft(2) == "Lead.\n\nFirst.\n\nSecond.\n" and bob.stderr().contains("after Ann yielded")

    expect run_command(from_turn(1, each("save", "yield"))).exit_code == 3
    expect story() == "Lead.\n\nFirst.\n"
    expect run_command(from_turn(2, "save")).exit_code == 0 and story() == draft(2)
  })
}

test "save and yield need a session" with scenarios {
  in_newsroom(() => {
    expect run_command(each("save", "yield")) == CommandResult {
      exit_code: 1,
      stderr: "handover: run this from an editor that `handover edit` started\n",
    }
  })
}

fn is_kept(paragraph: Str) -> Bool { story().contains(paragraph) or stranded().has(paragraph) }

test "wherever a save is suspended, it can't overwrite the next holder's" with scenarios {
  in_newsroom(() => {
    ann = open("Ann")
    keys("Ann", "add Ann wrote.; write")
    ann.signal(:stop)
    type_ahead("Bob", "replace Bob's.; write; exit 0")

    (late, bob) = suspend_at_each(
      150,
      () => run_command(from_turn(1, "save")),
      () => edit_as("Bob", "--deadline 1s"),
    )
    if bob is some(takeover) {
      expect takeover.exit_code == 0 and story() == "Bob's.\n"
      expect late.exit_code == 0 or (late.exit_code == 3 and stranded() == ["Ann wrote."])
    }
  })
}

test "wherever a session is suspended, it holds nobody up and loses nothing" with scenarios {
  set_time_limit(120s)
  in_newsroom(() => {
    for name in ["Ann", "Bob"] { type_ahead(name, "add {name} wrote.; write; exit 0") }
    (ann, bob) = suspend_at_each(
      400,
      () => edit_as("Ann"),
      () => {
        began = Clock.monotonic()
        result = edit_as("Bob", "--deadline 1s")
        (result, Clock.monotonic() - began)
      },
    )

    if bob is some((result, time)) {
      expect result.exit_code == 0 and time < 3s and story().contains("Bob wrote.")
    }

    if ann.stderr.contains("ended before this session could open it") {
      expect ann.exit_code == 3
    } else {
      expect ann.exit_code is 0 | 3 and is_kept("Ann wrote.")
      if ann.exit_code == 0 { expect story().contains("Ann wrote.") }
    }
  })
}

test "colleagues who arrive at once each get a turn of their own" with scenarios {
  in_newsroom(() => {
    names: [Str] = ["Ann", "Bob", "Cy"]
    for name in names { type_ahead(name, "add {name} wrote.; write; exit 0") }
    sim.set_max_delay(1s)
    results = simulate(only: [], () => tasks.map(names, name => edit_as(name)))
    for index, name in names {
      expect results[index].exit_code == 0 and story().count("{name} wrote.") == 1
      expect results.count(result => result.stderr.contains("as turn {index + 1}")) == 1
    }
  })
}

test "whatever fails in a takeover, the story is whole and the old draft is kept" with scenarios {
  set_time_limit(120s)
  in_newsroom(() => {
    ann = open("Ann")
    keys("Ann", "add Ann wrote.; write")
    ann.signal(:kill)
    type_ahead("Bob", "add Bob wrote.; write; exit 0")
    bob = simulate(() => edit_as("Bob"))

    saved = "Lead.\n\nAnn wrote.\n\nBob wrote.\n"
    without_carry = "Lead.\n\nBob wrote.\n"
    if bob.stderr.contains("isn't carried along") {
      expect story() == without_carry or (story() == "Lead.\n" and bob.exit_code != 0)
    } else {
      expect story() == saved or (story() == "Lead.\n" and bob.exit_code != 0)
    }

    expect is_kept("Ann wrote.")
    type_ahead("Cy", "add Cy wrote.; write; exit 0")
    expect edit_as("Cy").exit_code == 0
      and story().ends_with("Cy wrote.\n")
      and is_kept("Ann wrote.")
  })
}

test "a save that's killed anywhere doesn't stop the session's next" with scenarios {
  in_newsroom(() => {
    ann = open("Ann")
    keys("Ann", "add First.; write")
    ann.signal(:stop)
    _ = kill_at_each(150, from_turn(1, "save"))

    ann.signal(:cont)
    keys("Ann", "add Second.; write; exit 0")
    expect ann.exit_code() == 0 and story() == "Lead.\n\nFirst.\n\nSecond.\n"
  })
}

test "on a slow disk, a correction isn't superseded while it opens its draft" with scenarios {
  in_newsroom(() => {
    ann = open("Ann")
    bob = open("Bob", "--rank correction")
    _ = open("Cy", "--deadline 1s")
    keys("Ann", "add Unsaved.; write")
    set_disk_fault(:slow(150ms))
    ann.signal(:kill)
    wait(20s)
    expect bob.stderr().contains("you have flood.md") and draft(3) is none
  })
}

test "wherever a save is suspended, a second save of its turn ends up as the story" with scenarios {
  in_newsroom(() => {
    ann = open("Ann")
    keys("Ann", "add First.; write")
    ann.signal(:stop)

    newer = "Lead.\n\nFirst.\n\nSecond.\n"
    (first, second) = suspend_at_each(
      150,
      () => run_command(from_turn(1, "save")),
      () => {
        write_file(draft_file(1), newer)
        save = start_command(from_turn(1, "save"))
        wait(1s)
        save
      },
    )

    if second is some(save) {
      expect first.exit_code == 0 and save.wait_for_exit(1m) == 0 and story() == newer

      // The turn still knows the story for its own, so it can go on saving.
      ann.signal(:cont)
      keys("Ann", "add Third.; write; exit 0")
      expect ann.exit_code() == 0 and story() == "Lead.\n\nFirst.\n\nThird.\n"
    }
  })
}

test "wherever a session is suspended, it doesn't take its successor's draft for its own"
    with scenarios {
  run_as_written()  // Shorter tests give these commands damaged input.
  in_newsroom(() => {
    type_ahead("Ann", "exit 0")
    (_, successor) = suspend_at_each(
      300,
      () => edit_as("Ann"),
      () => {
        bob = open("Bob", "--deadline 1s")
        wait(2s)
        keys("Bob", "add Bob wrote.; write")
        bob
      },
    )

    if successor is some(bob) {
      keys("Bob", "exit 1")
      expect bob.exit_code() == 1 and stranded() == ["Bob wrote."] and desk().contains("by Bob")
    }
  })
}

test "wherever a request is suspended, a working holder still gets to answer it" with scenarios {
  run_as_written()
  in_newsroom(() => {
    ann = open("Ann")
    ann.signal(:stop)  // So that it's Bob's operation that's paused.
    bob = start_command("USER=Bob edit flood.md --deadline 5s")
    operation = each(1..=60)
    (_, had_arrived) = suspend_at(
      operation,
      () => scenarios.wait_for(1m, () => bob.stderr().contains("in line")),
      () => {
        ann.signal(:cont)
        wait(10s)
        ann.stderr().contains("Bob wants")
      },
    )

    // The deadline and the moment are counted from when the request reached her.
    if operation == 60 { expect had_arrived == true }
    wait(if had_arrived == true { 24s } else { 34s })
    expect draft(2) is none and ann.stderr().contains("takes it within 35s")
    wait(2s)
    expect draft(2) == "Lead.\n"
  })
}

test "wherever a takeover is suspended, a save meanwhile is built on or refused" with scenarios {
  run_as_written()
  in_newsroom(() => {
    ann = open("Ann")
    keys("Ann", "add Ann wrote.; write")
    ann.signal(:kill)
    type_ahead("Bob", "add Bob wrote.; write; exit 0")
    (bob, save) =
      suspend_at_each(400, () => edit_as("Bob"), () => run_command(from_turn(1, "save")))
    if save is some(late) { expect late.exit_code is 0 | 3 }
    expect bob.exit_code == 0 and story() == "Lead.\n\nAnn wrote.\n\nBob wrote.\n"
  })
}

test "someone whose editor only writes its swap file is still there" with scenarios {
  in_newsroom(() => {
    _ = open("Ann")
    wait(2m)
    write_file(draft_file(1).replace("/flood.md", "/.flood.md.swp"), "")
    expect open("Bob").stderr().contains("asks for a moment")
  })
}

test "setting the date back doesn't keep an absent correction at work" with scenarios {
  in_newsroom(() => {
    _ = open("Ann", "--rank correction")
    scenarios.move_clock(-1h)
    _ = open("Bob", "--deadline 1s")
    wait(32s)
    expect draft(2) == "Lead.\n"
  })
}

test "Ctrl-C in the editor doesn't end the turn" with scenarios {
  in_newsroom(() => {
    ann = open("Ann")
    ann.signal(each(:int, :quit))
    keys("Ann", "add Second.; write; exit 0")
    expect ann.exit_code() == 0 and story() == "Lead.\n\nSecond.\n"
  })
}

test "a draft isn't saved while it's being written, or once it's empty" with scenarios {
  in_newsroom(() => {
    ann = open("Ann")
    keys("Ann", "replace Flood hits city; write_slowly")
    refused = run_command(from_turn(1, "save"))
    expect refused.exit_code == 1 and refused.stderr.contains("still being written")
    expect story() == "Lead.\n"

    keys("Ann", "finish")
    expect run_command(from_turn(1, "save")).exit_code == 0 and story() == "Flood hits city\n"

    keys("Ann", "clear; write; exit 0")
    expect ann.wait_for_exit(1s) == 1 and ann.stderr().contains("is empty")
    expect story() == "Flood hits city\n" and stranded().is_empty()
  })
}

test "wherever in a save the editor begins to write, only a whole draft is saved" with scenarios {
  run_as_written()
  in_newsroom(() => {
    ann = open("Ann")
    keys("Ann", "add First.; write; add Second.")
    ann.signal(:stop)
    (save, paused) = suspend_at_each(
      150,
      () => run_command(from_turn(1, "save")),
      () => keys("Ann", "write_slowly"),
    )
    expect save.exit_code is 0 | 1
    expect story() == if save.exit_code == 0 { "Lead.\n\nFirst.\n" } else { "Lead.\n" }
  })
}

test "a save waits half a second for the editor to finish" with scenarios {
  in_newsroom(() => {
    _ = open("Ann")
    keys("Ann", "add Second.; write_slowly")
    save = start_command(from_turn(1, "save"))
    (time, code, saved) = each((440ms, 0, "Lead.\n\nSecond.\n"), (700ms, 1, "Lead.\n"))
    wait(time)
    keys("Ann", "finish")
    expect save.exit_code() == code and story() == saved
  })
}

test "no kind of white space is saved as the story, or carried" with scenarios {
  in_newsroom(() => {
    ann = open("Ann")
    write_file(
      draft_file(1),
      each("", "\n", " \t\r\n", "\u{b}\u{c}", "\u{a0}\u{3000}", "\u{feff}\n"),
    )
    expect run_command(from_turn(1, "save")).exit_code == 1 and desk().contains("Ann has it")

    keys("Ann", "exit 0")
    expect ann.wait_for_exit(1s) == 1 and story() == "Lead.\n"
    _ = open("Bob")
    wait(1s)
    expect draft(2) == "Lead.\n"
  })
}

test "a turn that's over is reported as that, whatever state its draft is in" with scenarios {
  in_newsroom(() => {
    _ = open("Ann")
    yield_turn(1)
    keys("Ann", each("clear; write", "add Late.; write_slowly"))
    expect run_command(from_turn(1, "save")).exit_code == 3
  })
}

test "an unchanged draft has nothing new to save, even if it's empty or open" with scenarios {
  in_newsroom(() => {
    (text, commands) = each(("", "write"), ("Lead.\n", "add Ab; write_slowly"))
    write_file("flood.md", text)
    _ = open("Ann")
    keys("Ann", commands)
    expect run_command(from_turn(1, "save"))
      == CommandResult { stderr: "handover: nothing new to save\n" }
  })
}
