// What the next holder starts from, through the real main.
import io
import server/scenarios { run_command, set_disk_fault, wait, write_file }
import ./newsroom {
  Keyboards, Typed, desk, draft, draft_file, edit_as, from_turn, in_newsroom, keys, kill_at_each,
  open, story, stranded, suspend_at, suspend_at_each, type_ahead, yield_turn,
}

with Keyboards = Typed.new()

test "a takeover carries the unsaved draft, and the late save is refused" with scenarios {
  in_newsroom(() => {
    ann = open("Ann")
    keys("Ann", "add Unsaved.; write")
    ann.signal(:stop)
    bob = open("Bob", "--deadline 10s")
    wait(9s)
    expect draft(2) is none
    wait(2s)
    expect draft(2) == "Lead.\n\nUnsaved.\n" and story() == "Lead.\n"
    expect bob.stderr().contains("as turn 2, after Ann ran out of time")

    ann.signal(:cont)
    keys("Ann", "add Late.; write; exit 0")
    expect ann.exit_code() == 3 and story() == "Lead.\n"
    keys("Bob", "add Urgent.; write; exit 0")
    expect story() == "Lead.\n\nUnsaved.\n\nUrgent.\n"
  })
}

test "a killed session's draft goes to the next in line at once" with scenarios {
  in_newsroom(() => {
    ann = open("Ann")
    keys("Ann", "add Unsaved.; write")
    _ = open("Bob", "--deadline 1h")
    ann.signal(:kill)
    wait(1s)
    expect draft(2) == "Lead.\n\nUnsaved.\n"
  })
}

test "a draft is carried past a colleague who is suspended in the queue" with scenarios {
  in_newsroom(() => {
    ann = open("Ann")
    keys("Ann", "add Unsaved.; write")
    bob = open("Bob")
    bob.signal(:stop)
    _ = open("Cy", "--deadline 5s")
    ann.signal(:kill)
    wait(6s)
    expect draft(3) == "Lead.\n\nUnsaved.\n"

    bob.signal(:cont)
    expect bob.wait_for_exit(1s) == 3 and draft(2) is none
  })
}

test "a draft is carried from an editor that couldn't be run to its end" with scenarios {
  in_newsroom(() => {
    ann = open("Ann")
    keys("Ann", "add Unsaved.; write; exit {each(126, 127)}")
    _ = open("Bob")
    expect ann.exit_code() == 1 and story() == "Lead.\n" and draft(2) == "Lead.\n\nUnsaved.\n"
  })
}

test "quitting leaves a carried draft unsaved, writing saves it, and giving up drops it"
    with scenarios {
  in_newsroom(() => {
    ann = open("Ann")
    keys("Ann", "add Unsaved.; write")
    ann.signal(:kill)
    (commands, next_draft, saved) = each(
      ("exit 0", "Lead.\n\nUnsaved.\n", "Lead.\n"),
      ("write; exit 0", "Lead.\n\nUnsaved.\n", "Lead.\n\nUnsaved.\n"),
      ("exit 1", "Lead.\n", "Lead.\n"),
    )

    _ = open("Bob")
    keys("Bob", commands)
    _ = open("Cy")
    expect draft(3) == next_draft and story() == saved
  })
}

test "a draft isn't carried over a newer story, or if it has been truncated" with scenarios {
  in_newsroom(() => {
    ann = open("Ann")
    keys("Ann", "add Unsaved.; write")
    ann.signal(:kill)
    (path, text) = each(("flood.md", "Newer.\n"), (draft_file(1), ""))
    write_file(path, text)

    bob = open("Bob")
    wait(1s)
    expect draft(2) == story() and bob.stderr().contains("isn't carried along")
  })
}

test "a save that's killed anywhere doesn't stop the draft from being carried" with scenarios {
  run_as_written()
  in_newsroom(() => {
    ann = open("Ann")
    keys("Ann", "add First.; write")
    ann.signal(:stop)
    _ = kill_at_each(150, from_turn(1, "save"))

    keys("Ann", "add Second.; write")
    ann.signal(:kill)
    _ = open("Bob")
    expect draft(2) == "Lead.\n\nFirst.\n\nSecond.\n"
  })
}

test "a turn that an earlier build began is saved, carried and listed" with scenarios {
  in_newsroom(() => {
    ann = open("Ann")
    keys("Ann", "add Unsaved.; write")
    ann.signal(:kill)

    // That build's editors weren't told their session, so they can't act for this one's turns.
    old_save = "HANDOVER_STORY=flood.md HANDOVER_TURN=1 save"
    expect run_command(old_save).exit_code == 3 and story() == "Lead.\n"

    turn = io.Folder.open_to_edit("./.flood.md.handover/turns/1")
    turn.rename(turn.list_names().filter(name => name.starts_with("draft"))[0], "draft")
    turn.save("author", `{"who":{"session":"a1","name":"Ann","rank":"routine"}}`)
    expect stranded() == ["Unsaved."]

    if each(true, false) {
      expect run_command(old_save).exit_code == 0 and story() == "Lead.\n\nUnsaved.\n"
    }

    _ = open("Bob")
    expect draft(2) == "Lead.\n\nUnsaved.\n"
  })
}

test "wherever in a takeover the editor finishes writing, half a draft isn't carried"
    with scenarios {
  run_as_written()
  in_newsroom(() => {
    ann = open("Ann")
    keys("Ann", "add Unsaved.; write_slowly")

    // A yield seals the draft, and a suspended wrapper leaves it to be read as it stands.
    is_yielded = each(true, false)
    if is_yielded {
      yield_turn(1)
    } else {
      ann.signal(:stop)
      waiter = open("Cy", "--deadline 1s")
      wait(700ms)
      waiter.signal(:kill)
    }

    wait(1s)
    type_ahead("Bob", "exit 0")
    operation = each(1..=200)
    (bob, _) = suspend_at(operation, () => edit_as("Bob"), () => keys("Ann", "finish"))

    if operation == 200 { expect bob.stderr.contains("only partly written") }
    is_left = bob.stderr.contains("only partly written")
    expect draft(if is_yielded { 2 } else { 3 })
      == if is_left { "Lead.\n" } else { "Lead.\n\nUnsaved.\n" }
  })
}

test "what a killed session had written comes with a warning to check how it ends" with scenarios {
  in_newsroom(() => {
    ann = open("Ann")
    keys("Ann", "add Twelve people; write_slowly")
    ann.signal(:kill)
    bob = open("Bob")
    expect draft(2) == "Lead.\n\nTwelve peo" and bob.stderr().contains("check how it ends")
  })
}

test "half a draft comes with a warning, however it was cut off and whoever had it since"
    with scenarios {
  in_newsroom(() => {
    ann = open("Ann")
    keys("Ann", "add Twelve people; write")
    write_file(draft_file(1), "Lead.\n\nTwelve peo")
    match each(["killed", "editor lost", "superseded and then killed"]) {
      "killed" => ann.signal(:kill)
      "editor lost" => keys("Ann", "exit 127")
      else => {
        ann.signal(:stop)
        waiter = open("Bob", "--deadline 1h")
        waiter.signal(:stop)
        hurried = open("Cy", "--deadline 2s")
        wait(2s)
        expect desk().contains("Bob has it")
        for process in [ann, waiter, hurried] { process.signal(:kill) }
      }
    }

    if each(true, false) {
      di = open("Di", "--idle 0s")
      expect di.stderr().contains("check how it ends")
      if each(true, false) { keys("Di", "exit 0") }
    }

    ed = open("Ed")
    wait(1s)
    expect ed.stderr().contains("check how it ends")
    keys("Ed", "write; exit 0")
    expect story() == "Lead.\n\nTwelve peo"
  })
}

test "a draft goes on as it was handed over, though nobody opens it until later" with scenarios {
  in_newsroom(() => {
    ann = open("Ann", "--idle 10s")
    keys("Ann", "add Scoop.; write")

    // She yields to nobody, or her wrapper yields to a colleague who is suspended.
    if each(true, false) {
      yield_turn(1)
    } else {
      bob = open("Bob", "--deadline 1h")
      bob.signal(:stop)
      wait(10s)
      expect ann.stderr().contains("has been handed over")
      bob.signal(:kill)
    }

    keys("Ann", "replace Notes to self.; write")
    _ = open("Cy")
    expect draft(2) == "Lead.\n\nScoop.\n" and stranded() == ["Notes to self."]
  })
}

test "undoing everything after a yield doesn't take the draft back" with scenarios {
  in_newsroom(() => {
    _ = open("Ann")
    keys("Ann", "add Scoop.; write")
    yield_turn(1)
    keys("Ann", "replace Lead.; write")
    _ = open("Bob")
    expect draft(2) == "Lead.\n\nScoop.\n"
  })
}

test "a wrapper that wakes after a yield doesn't seal the draft again" with scenarios {
  in_newsroom(() => {
    ann = open("Ann")
    keys("Ann", "add Scoop.; write")
    ann.signal(:stop)
    yield_turn(1)
    keys("Ann", "replace Notes to self.; write")
    ann.signal(:cont)
    wait(1s)

    expect stranded() == ["Scoop.", "Notes to self."]
    _ = open("Bob")
    expect draft(2) == "Lead.\n\nScoop.\n"
  })
}

test "a former holder whose draft can't be sealed is still told" with scenarios {
  in_newsroom(() => {
    ann = open("Ann")
    ann.signal(:stop)
    _ = open("Bob", "--deadline 1s")
    wait(2s)
    set_disk_fault(:full)
    ann.signal(:cont)
    wait(1s)
    expect ann.stderr().contains("may still go to the next holder")
    expect ann.exit_code() is none and ann.stderr().contains("has been handed over")
  })
}

test "wherever a takeover is suspended, it doesn't carry what's written after the seal"
    with scenarios {
  set_time_limit(120s)
  run_as_written()
  in_newsroom(() => {
    ann = open("Ann")
    keys("Ann", "add Scoop.; write")
    ann.signal(:stop)
    type_ahead("Bob", "exit 0")
    (_, was_paused) = suspend_at_each(
      400,
      () => edit_as("Bob", "--deadline 1s"),
      () => if not desk().contains("Ann has it") {
        ann.signal(:cont)
        wait(1s)
        keys("Ann", "replace Notes to self.; write")
      },
    )

    expect draft(2) == "Lead.\n\nScoop.\n"
  })
}

test "older typing doesn't replace a write that vim didn't notice, but it's listed" with scenarios {
  in_newsroom(() => {
    ann = open("Ann")
    keys("Ann", "add Resigned.; pause; replace Stayed.; write unnoticed")
    expect stranded().is_empty()
    ann.signal(:kill)
    _ = open("Bob")
    expect draft(2) == "Stayed.\n" and stranded() == ["Resigned."]
  })
}

test "a buffer that was emptied and not written doesn't replace the written draft" with scenarios {
  in_newsroom(() => {
    _ = open("Ann", "--idle 0s")
    keys("Ann", "add Scoop.; write; clear; pause")
    _ = open("Bob")
    expect draft(2) == "Lead.\n\nScoop.\n"
  })
}

test "wherever in a takeover vim replaces its copy, what was typed is carried" with scenarios {
  set_time_limit(120s)
  run_as_written()
  in_newsroom(() => {
    ann = open("Ann")
    keys("Ann", "add Scoop.; pause")
    ann.signal(:stop)
    type_ahead("Bob", "exit 0")
    commands = each("pause", "write")
    (_, paused) =
      suspend_at_each(500, () => edit_as("Bob", "--deadline 1s"), () => keys("Ann", commands))
    expect draft(2) == "Lead.\n\nScoop.\n" and story() == "Lead.\n"
  })
}

test "carried typing isn't published until someone has written it" with scenarios {
  in_newsroom(() => {
    ann = open("Ann", "--idle 0s")
    keys("Ann", "add Scoop.; pause")
    if each(true, false) { ann.signal(:kill) }
    _ = open("Bob", "--idle 0s")
    _ = open("Cy")
    wait(1s)
    expect draft(3) == "Lead.\n\nScoop.\n"

    refused = run_command(from_turn(3, "save"))
    expect refused.exit_code == 0 and refused.stderr.contains("nothing new to save")
    expect story() == "Lead.\n"

    keys("Cy", "write")
    expect run_command(from_turn(3, "save")).exit_code == 0 and story() == draft(3)
  })
}
