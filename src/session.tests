// Sessions that are suspended or fail during a takeover, through the real main.
import server/scenarios { run_command, wait }
import ./newsroom {
  Keyboards, Typed, desk, edit_as, from_turn, in_newsroom, keys, open, story, stranded,
  suspend_at_each, type_ahead,
}

with Keyboards = Typed.new()

fn is_kept(paragraph: Str) -> Bool { story().contains(paragraph) or stranded().has(paragraph) }

test "wherever a save is suspended, it can't overwrite the next holder's" with scenarios {
  in_newsroom(() => {
    ann = open("Ann")
    keys("Ann", "add Ann wrote.; write")
    ann.signal(:stop)
    type_ahead("Bob", "replace Bob's.; write; exit 0")

    (late, bob) = suspend_at_each(
      150,
      () => run_command(from_turn(1, "save")),
      () => edit_as("Bob", "--deadline 1s"),
    )
    if bob is some(takeover) {
      expect takeover.exit_code == 0 and story() == "Bob's.\n"
      expect late.exit_code == 0 or (late.exit_code == 3 and stranded() == ["Ann wrote."])
    }
  })
}

test "wherever a session is suspended, it holds nobody up and loses nothing" with scenarios {
  set_time_limit(120s)
  in_newsroom(() => {
    for name in ["Ann", "Bob"] { type_ahead(name, "add {name} wrote.; write; exit 0") }
    (ann, bob) = suspend_at_each(
      400,
      () => edit_as("Ann"),
      () => {
        began = Clock.monotonic()
        result = edit_as("Bob", "--deadline 1s")
        (result, Clock.monotonic() - began)
      },
    )

    if bob is some((result, time)) {
      expect result.exit_code == 0 and time < 3s and story().contains("Bob wrote.")
    }

    if ann.stderr.contains("ended before this session could open it") {
      expect ann.exit_code == 3
    } else {
      expect ann.exit_code is 0 | 3 and is_kept("Ann wrote.")
      if ann.exit_code == 0 { expect story().contains("Ann wrote.") }
    }
  })
}

test "wherever a session is suspended, it doesn't take its successor's draft for its own"
    with scenarios {
  run_as_written()  // Shorter tests give these commands damaged input.
  in_newsroom(() => {
    type_ahead("Ann", "exit 0")
    (_, successor) = suspend_at_each(
      300,
      () => edit_as("Ann"),
      () => {
        bob = open("Bob", "--deadline 1s")
        wait(2s)
        keys("Bob", "add Bob wrote.; write")
        bob
      },
    )

    if successor is some(bob) {
      keys("Bob", "exit 1")
      expect bob.exit_code() == 1 and stranded() == ["Bob wrote."] and desk().contains("by Bob")
    }
  })
}

test "wherever a takeover is suspended, a save meanwhile is built on or refused" with scenarios {
  run_as_written()
  in_newsroom(() => {
    ann = open("Ann")
    keys("Ann", "add Ann wrote.; write")
    ann.signal(:kill)
    type_ahead("Bob", "add Bob wrote.; write; exit 0")
    (bob, save) =
      suspend_at_each(400, () => edit_as("Bob"), () => run_command(from_turn(1, "save")))
    if save is some(late) { expect late.exit_code is 0 | 3 }
    expect bob.exit_code == 0 and story() == "Lead.\n\nAnn wrote.\n\nBob wrote.\n"
  })
}

test "whatever fails in a takeover, the story is whole and the old draft is kept" with scenarios {
  set_time_limit(120s)
  in_newsroom(() => {
    ann = open("Ann")
    keys("Ann", "add Ann wrote.; write")
    ann.signal(:kill)
    type_ahead("Bob", "add Bob wrote.; write; exit 0")
    bob = simulate(() => edit_as("Bob"))

    saved = "Lead.\n\nAnn wrote.\n\nBob wrote.\n"
    without_carry = "Lead.\n\nBob wrote.\n"
    if bob.stderr.contains("isn't carried along") {
      expect story() == without_carry or (story() == "Lead.\n" and bob.exit_code != 0)
    } else {
      expect story() == saved or (story() == "Lead.\n" and bob.exit_code != 0)
    }

    expect is_kept("Ann wrote.")
    type_ahead("Cy", "add Cy wrote.; write; exit 0")
    expect edit_as("Cy").exit_code == 0
      and story().ends_with("Cy wrote.\n")
      and is_kept("Ann wrote.")
  })
}
