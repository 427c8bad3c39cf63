// Waiting for a story and answering requests for it, through the real main.
import sim
import tasks
import server/scenarios { set_disk_fault, start_command, wait, write_file }
import ./newsroom {
  Keyboards, Typed, draft, draft_file, edit_as, in_newsroom, keys, open, story, suspend_at,
  type_ahead,
}

with Keyboards = Typed.new()

test "corrections go first, and then routine edits in their order of arrival" with scenarios {
  in_newsroom(() => {
    _ = open("Ann")
    bob = open("Bob")
    _ = open("Cy", "--rank correction")
    _ = open("Di")
    _ = open("Ed", "--rank correction")
    expect bob.stderr().ends_with("asks for a moment, and you are number 3 in line\n")

    for name in ["Di", "Ed", "Bob", "Cy"] { keys(name, "add {name}; write; exit 0") }
    keys("Ann", "exit 0")
    wait(2s)
    expect story() == "Lead.\n\nCy\n\nEd\n\nBob\n\nDi\n"
  })
}

test "colleagues who arrive at once each get a turn of their own" with scenarios {
  in_newsroom(() => {
    names: [Str] = ["Ann", "Bob", "Cy"]
    for name in names { type_ahead(name, "add {name} wrote.; write; exit 0") }
    sim.set_max_delay(1s)
    results = simulate(only: [], () => tasks.map(names, name => edit_as(name)))
    for index, name in names {
      expect results[index].exit_code == 0 and story().count("{name} wrote.") == 1
      expect results.count(result => result.stderr.contains("as turn {index + 1}")) == 1
    }
  })
}

test "a wrapper whose user went to lunch yields at once, and leaves the editor open"
    with scenarios {
  in_newsroom(() => {
    ann = open("Ann")
    keys("Ann", "add Unsaved.; write")
    wait(2m)
    bob = open("Bob", "--deadline 1h")
    wait(500ms)
    expect draft(2) == "Lead.\n\nUnsaved.\n" and bob.stderr().contains("after Ann yielded")
    expect ann.exit_code() is none and ann.stderr().contains("has been handed over")
  })
}

test "a wrapper whose user is working gets one moment past the deadline" with scenarios {
  in_newsroom(() => {
    ann = open("Ann")
    bob = open("Bob", "--deadline 10s")
    expect ann.stderr().contains("Bob wants flood.md (routine), and takes it within 40s")
    expect bob.stderr().contains("Ann has flood.md and asks for a moment")

    wait(37s)
    keys("Ann", "add Just in time.; write")
    expect draft(2) is none
    wait(3s)
    expect draft(2) == "Lead.\n\nJust in time.\n"
  })
}

test "a routine edit waits for a correction for as long as it's being worked on" with scenarios {
  in_newsroom(() => {
    _ = open("Ann", "--rank correction --idle 1m")
    _ = open("Bob", "--deadline 1s")
    wait(50s)
    keys("Ann", "write")
    wait(55s)
    expect draft(2) is none
    wait(6s)
    expect draft(2) == "Lead.\n"
  })
}

test "nothing is yielded to a colleague who has stopped waiting" with scenarios {
  in_newsroom(() => {
    ann = open("Ann", "--idle 10s")
    open("Bob", "--deadline 1s").signal(:int)
    wait(40s)
    keys("Ann", "add Second.; write; exit 0")
    expect ann.exit_code() == 0 and story() == "Lead.\n\nSecond.\n"
  })
}

test "a wrapper that can't write its answer keeps the editor running" with scenarios {
  in_newsroom(() => {
    ann = open("Ann", "--idle 10s")
    _ = open("Bob")
    set_disk_fault(:full)
    wait(12s)
    expect ann.exit_code() is none and ann.stderr().contains("can't answer requests")

    set_disk_fault(:ok)
    wait(1s)
    expect draft(2) == "Lead.\n"
  })
}

test "on a slow disk, a correction isn't superseded while it opens its draft" with scenarios {
  in_newsroom(() => {
    ann = open("Ann")
    bob = open("Bob", "--rank correction")
    _ = open("Cy", "--deadline 1s")
    keys("Ann", "add Unsaved.; write")
    set_disk_fault(:slow(150ms))
    ann.signal(:kill)
    wait(20s)
    expect bob.stderr().contains("you have flood.md") and draft(3) is none
  })
}

test "wherever a request is suspended, a working holder still gets to answer it" with scenarios {
  run_as_written()
  in_newsroom(() => {
    ann = open("Ann")
    ann.signal(:stop)  // So that it's Bob's operation that's paused.
    bob = start_command("USER=Bob edit flood.md --deadline 5s")
    operation = each(1..=60)
    (_, had_arrived) = suspend_at(
      operation,
      () => scenarios.wait_for(1m, () => bob.stderr().contains("in line")),
      () => {
        ann.signal(:cont)
        wait(10s)
        ann.stderr().contains("Bob wants")
      },
    )

    // The deadline and the moment are counted from when the request reached her.
    if operation == 60 { expect had_arrived == true }
    wait(if had_arrived == true { 24s } else { 34s })
    expect draft(2) is none and ann.stderr().contains("takes it within 35s")
    wait(2s)
    expect draft(2) == "Lead.\n"
  })
}

test "someone whose editor only writes its swap file is still there" with scenarios {
  in_newsroom(() => {
    _ = open("Ann")
    wait(2m)
    write_file(draft_file(1).replace("/flood.md", "/.flood.md.swp"), "")
    expect open("Bob").stderr().contains("asks for a moment")
  })
}

test "setting the date back doesn't keep an absent correction at work" with scenarios {
  in_newsroom(() => {
    _ = open("Ann", "--rank correction")
    scenarios.move_clock(-1h)
    _ = open("Bob", "--deadline 1s")
    wait(32s)
    expect draft(2) == "Lead.\n"
  })
}

test "Ctrl-C in the editor doesn't end the turn" with scenarios {
  in_newsroom(() => {
    ann = open("Ann")
    ann.signal(each(:int, :quit))
    keys("Ann", "add Second.; write; exit 0")
    expect ann.exit_code() == 0 and story() == "Lead.\n\nSecond.\n"
  })
}
