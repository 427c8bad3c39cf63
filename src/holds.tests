// `handover hold`, through the real main.
import server/scenarios { CommandResult, HostProcess, run_command, wait }
import ./newsroom {
  Keyboards, Typed, desk, draft, edit_as, flood_story, from_turn, in_newsroom, keys, open, story,
  suspend_at_each, type_ahead, yield_turn,
}

with Keyboards = Typed.new()

// Ann has turn 1. Times are from when the scene began.
data Scene { ann: HostProcess, began: MonotonicTime }

fn with_ann(options: Str, steps: fn(Scene)) {
  in_newsroom(flood_story, () => {
    ann = open("Ann", options)
    steps(Scene { ann, began: Clock.monotonic() })
  })
}

fn Scene.wait_until(self, time: Duration) { wait(@began + time - Clock.monotonic()) }

// Expects that turn to begin within a second after that time.
fn Scene.expect_turn_at(self, turn: Int, time: Duration) {
  @wait_until(time - 100ms)
  expect draft(turn) is none
  @wait_until(time + 1s)
  expect draft(turn) is not none
}

fn hold(length: Str) -> CommandResult { run_command(from_turn(1, "hold {length}")) }

fn put_on_hold(length: Str) { expect hold(length).exit_code == 0 }

fn ask(name: Str, rank: Str = "routine") -> HostProcess {
  open(name, "--deadline 1s --rank {rank}")
}

test "a routine request waits for a hold, and everyone is told" with scenarios {
  with_ann("", scene => {
    expect hold("45s") == CommandResult {
      stderr: "handover: your hold on flood.md lasts 45s, and routine requests wait while you work\n",
    }

    bob = ask("Bob")
    expect scene.ann.stderr().contains("Bob wants flood.md (routine), and takes it within 45s")
    expect desk() == """
      flood.md: Ann has it (routine, turn 1, for 0s)
        hold: 44s left
        next deadline in 44s
        waiting 1: Bob (routine, asked to wait a moment)

      """

    keys("Ann", "change town city; write")
    scene.wait_until(40s)
    expect run_command(from_turn(1, "save")).exit_code == 0 and story().contains("city")
    keys("Ann", "add The bridge is closed.; write")
    scene.expect_turn_at(2, 45s)
    expect draft(2) == "{story()}\nThe bridge is closed.\n"
    expect bob.stderr().count("hold") == 1
    expect bob.stderr().contains("Ann has a hold on flood.md, with 45s left")
  })
}

test "a request that came before a hold waits for it too" with scenarios {
  with_ann("", scene => {
    bob = ask("Bob")
    scene.wait_until(10s)
    expect not bob.stderr().contains("hold")
    put_on_hold("40s")
    wait(200ms)
    expect bob.stderr().contains("Ann has a hold on flood.md, with 40s left")
    scene.expect_turn_at(2, 50s)
  })
}

test "a correction doesn't wait for a hold" with scenarios {
  with_ann("", scene => {
    put_on_hold("10m")
    bob = ask("Bob")
    scene.wait_until(5s)
    cy = ask("Cy", "correction")
    expect scene.ann.stderr().contains("Cy wants flood.md (correction), and takes it within 31s")
    expect desk().contains("next deadline in 30s")

    scene.expect_turn_at(2, 36s)
    expect desk().contains("Cy has it") and not desk().contains("hold")
    expect not cy.stderr().contains("hold")
    keys("Cy", "exit 0")
    expect bob.stderr().contains("you have flood.md, as turn 3")
  })
}

test "a short hold doesn't bring a deadline forward" with scenarios {
  with_ann("", scene => {
    put_on_hold("5s")
    _ = open("Bob")
    scene.wait_until(10s)
    expect not desk().contains("hold")
    scene.expect_turn_at(2, 60s)
  })
}

test "a new hold replaces the last, even if it's shorter" with scenarios {
  with_ann("", scene => {
    put_on_hold("10m")
    bob = ask("Bob")
    scene.wait_until(40s)
    put_on_hold("3s")
    scene.expect_turn_at(2, 43s)
    expect bob.stderr().contains("with 3s left")
  })
}

test "a hold ends with its turn" with scenarios {
  with_ann("", scene => {
    put_on_hold("10m")
    _ = ask("Bob")
    scene.wait_until(5s)
    yield_turn(1)
    wait(500ms)
    expect draft(2) == flood_story and hold("10m").exit_code == 3 and not desk().contains("hold")

    scene.wait_until(10s)
    expect not ask("Cy").stderr().contains("hold")
    scene.expect_turn_at(3, 41s)
  })
}

test "a hold needs an editor and a length from 1s to 15m, or it changes nothing" with scenarios {
  with_ann("", scene => {
    put_on_hold("1s")
    put_on_hold("15m")
    for length in ["", "0s", "10", "15m1s", "901s", "900001ms", "999ms", "-5s", "soon", "1m 1m"] {
      expect hold(length).exit_code == 2
    }

    expect run_command("hold 1m").exit_code == 1
    scene.wait_until(10s)
    expect desk() == "flood.md: Ann has it (routine, turn 1, for 10s)\n  hold: 14m left\n"
  })
}

test "a holder who keeps working has all of the longest hold" with scenarios {
  set_time_limit(120s)
  with_ann("", scene => {
    put_on_hold("15m")
    _ = ask("Bob")
    for minute in 1..15 {
      scene.wait_until(1m * minute)
      keys("Ann", "write")
    }

    scene.expect_turn_at(2, 15m)
  })
}

test "a holder who is away or suspended keeps the story for at most a deadline and one moment"
    with scenarios {
  is_away = each(true, false)
  with_ann(
    "--rank {each("routine", "correction")} --idle {if is_away { 0s } else { 2m }}",
    scene => {
      (length, lost_at) = each(("20s", 20s), ("10m", 31s))
      put_on_hold(length)
      if not is_away { scene.ann.signal(:stop) }
      _ = ask("Bob")
      scene.wait_until(10500ms)
      expect desk().contains("next deadline in {lost_at - 11s}")
      scene.expect_turn_at(2, lost_at)
    },
  )
}

test "a script that renews a hold only keeps the story for a holder who is working" with scenarios {
  with_ann("", scene => {
    is_working = each(false, true)
    put_on_hold("1m")
    if not is_working { scene.ann.signal(:stop) }
    _ = ask("Bob")
    for second in 1..=70 {
      scene.wait_until(1s * second)
      expect (draft(2) is none) == (is_working or second < 32)
      if second % 5 == 0 {
        expect hold("1m").exit_code == if draft(2) is none { 0 } else { 3 }
      }

      if is_working and second % 2 == 0 { type_ahead("Ann", "write") }
    }
  })
}

test "an overdue request takes the story from a holder who leaves during a hold" with scenarios {
  with_ann("--idle 1m", scene => {
    put_on_hold("10m")
    _ = ask("Bob")
    scene.wait_until(42s)
    match each(["idle", "suspended", "killed"]) {
      "idle" => scene.expect_turn_at(2, 59500ms)  // Her draft was made just before the scene began.
      "suspended" => {
        scene.ann.signal(:stop)
        scene.expect_turn_at(2, 49500ms)  // Her wrapper last confirmed the hold 40 s into her turn.
      }
      else => {
        scene.ann.signal(:kill)
        wait(500ms)
        expect draft(2) == flood_story
      }
    }
  })
}

test "a holder who comes back in time has the rest of her hold" with scenarios {
  with_ann("--idle 1m", scene => {
    put_on_hold("2m")
    scene.wait_until(70s)
    _ = ask("Bob")
    expect scene.ann.stderr().contains("takes it within 31s")
    scene.wait_until(95s)
    keys("Ann", "write")
    scene.expect_turn_at(2, 2m)
  })
}

test "a correction takes the story from an absent holder as if there were no hold" with scenarios {
  with_ann("--idle 0s", scene => {
    put_on_hold("10m")
    _ = ask("Bob")
    if each(true, false) {
      scene.ann.signal(:stop)
      _ = ask("Cy", "correction")
      scene.expect_turn_at(2, 1500ms)
    } else {
      expect ask("Cy", "correction").stderr().contains("as turn 2, after Ann yielded")
    }
  })
}

test "a correction that's being worked on outlasts its own hold" with scenarios {
  with_ann("--rank correction --idle 1m", scene => {
    put_on_hold("40s")
    _ = ask("Bob")
    scene.expect_turn_at(2, 59500ms)
  })
}

test "a killed session has no hold, and can't make one" with scenarios {
  with_ann("", scene => {
    put_on_hold("10m")
    scene.ann.signal(:kill)
    wait(100ms)
    expect hold("10m").exit_code == 3
    expect desk() == "flood.md: free, since Ann was cut off (turn 1)\n"
  })
}

test "wherever a hold is suspended, it doesn't reach the next holder's turn" with scenarios {
  run_as_written()
  with_ann("", scene => {
    scene.ann.signal(:stop)
    (late, had_landed) = suspend_at_each(
      80,
      () => hold("10m"),
      () => {
        is_on_hold = desk().contains("hold")
        _ = ask("Cy", "correction")
        wait(2s)
        is_on_hold
      },
    )

    expect late.exit_code == if had_landed == false { 3 } else { 0 }
    if had_landed is not none {
      expect desk().contains("Cy has it") and not desk().contains("hold")
    }
  })
}

test "wherever a takeover is suspended, a hold that succeeds meanwhile stops it" with scenarios {
  set_time_limit(120s)
  run_as_written()
  with_ann("", scene => {
    scene.ann.signal(:stop)
    type_ahead("Bob", "exit 0")
    (bob, held) = suspend_at_each(
      400,
      () => edit_as("Bob", "--deadline 1s"),
      () => (Clock.monotonic(), hold("5s").exit_code),
    )
    expect bob.exit_code == 0
    if held is some((began, code)) {
      expect code == if Clock.monotonic() - began >= 5s { 0 } else { 3 }
    }
  })
}
