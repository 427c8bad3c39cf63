// Which paragraphs are stranded, and dismissing them, through the real main.
import io
import server/scenarios { check_concurrent, run_command, write_file }
import ./newsroom {
  Keyboards, Typed, desk, dismissal, draft_file, flood_story, from_turn, in_newsroom, keys,
  kill_at_each, open, stranded, suspend_at_each, yield_turn,
}

with Keyboards = Typed.new()

test "what a former holder writes late is stranded, and what was carried isn't" with scenarios {
  in_newsroom(() => {
    _ = open("Ann", "--idle 0s")
    keys("Ann", "add Carried.; write; add Still in the buffer.")
    _ = open("Bob")
    expect stranded().is_empty()

    keys("Ann", "write")
    keys("Bob", "write; exit 0")
    expect desk() == """
      flood.md: free, since Bob finished (turn 2)
        stranded 22b5520c5d, by Ann in turn 1:
          | Still in the buffer.

      """
  })
}

test "a carried paragraph that's cut is stranded, even if its author's draft loses it"
    with scenarios {
  in_newsroom(() => {
    _ = open("Ann", "--idle 0s")
    keys("Ann", "add Carried.; write")
    _ = open("Bob")
    keys("Ann", "replace Late.; write")
    expect run_command(from_turn(1, "save")).exit_code == 3
    keys("Ann", "replace Later.; write; exit 1")
    keys("Bob", each("replace All new.; write; exit 0", "exit 1"))
    expect stranded() == ["Carried.", "Late.", "Later."] and not desk().contains("by Bob")
  })
}

test "a paragraph is safe if a later turn saved it, but not if only an earlier one did"
    with scenarios {
  in_newsroom(() => {
    for (name, commands) in [
      ("Ann", "replace Saved first.; write; exit 0"),
      ("Bob", "replace Saved later.; write; exit 1"),
      ("Cy", "replace Saved later.; write; exit 0"),
      ("Di", "replace Final.; write; exit 0"),
      ("Ed", "replace Saved first.; write; exit 1"),
    ] {
      _ = open(name)
      keys(name, commands)
    }

    expect stranded() == ["Saved first."] and desk().contains("by Ed in turn 5")
  })
}

test "a discarded draft stays on the desk, even if its file is emptied later" with scenarios {
  in_newsroom(() => {
    _ = open("Ann")
    keys("Ann", "add Dropped.; write; exit 1")
    write_file(draft_file(1), "")
    expect stranded() == ["Dropped."]
  })
}

test "wherever a refused save is suspended, the desk shows no part of its copy" with scenarios {
  run_as_written()
  in_newsroom(() => {
    _ = open("Ann")
    yield_turn(1)
    keys("Ann", "add Late.; write")
    (_, paused) = suspend_at_each(
      100,
      () => run_command(from_turn(1, "save")),
      () => {
        // A large copy would be only partly written here.
        kept = ".flood.md.handover/turns/1/kept"
        for name in io.list_names("./.flood.md.handover/turns/1/kept")
            .filter(name => name.starts_with(".")) {
          write_file("{kept}/{name}", "Lead.\n\nLa")
        }

        expect stranded() == ["Late."]
      },
    )
  })
}

// Leaves "One." and "Two." stranded in two turns' drafts.
fn strand_two_paragraphs() {
  _ = open("Ann", "--idle 0s")
  keys("Ann", "add One.; add Two.; write")
  _ = open("Bob")
  keys("Bob", "exit 1")
}

test "a dismissed paragraph leaves the list, and the others stay" with scenarios {
  in_newsroom(() => {
    strand_two_paragraphs()
    expect run_command("{dismissal("One.")} 0123456789").exit_code == 1
    expect stranded() == ["One.", "Two."]

    newsroom.dismiss("One.")
    keys("Ann", "add Three.; write; exit 0")
    expect stranded() == ["Two.", "Three."]
  })
}

test "two people can dismiss at once" with scenarios {
  in_newsroom(() => {
    strand_two_paragraphs()
    keys("Ann", "exit 0")
    check_concurrent(dismissal("One."), dismissal("Two."), reads: ["desk"])
  })
}

test "a dismissed paragraph doesn't come back under someone who only looked at it" with scenarios {
  in_newsroom(() => {
    ann = open("Ann")
    keys("Ann", "add Unsaved.; write")
    ann.signal(:kill)
    newsroom.dismiss("Unsaved.")

    _ = open("Bob")
    keys("Bob", "exit 0")
    expect desk() == "flood.md: free, since Bob finished (turn 2)\n"
  })
}

test "wherever a dismissal is killed, what's left is shown under its first author" with scenarios {
  run_as_written()
  in_newsroom(() => {
    for name in ["Ann", "Bob"] {
      _ = open(name)
      keys(name, "add Same.; write; exit 1")
    }

    was_killed = kill_at_each(200, dismissal("Same."))
    expect stranded().is_empty() or (was_killed and desk().contains("by Ann in turn 1"))
  })
}

test "a story that nobody has opened has nothing to dismiss" with scenarios {
  in_newsroom(flood_story, () => {
    result = run_command("dismiss flood.md 0123456789")
    expect result.stderr.ends_with("has no stranded paragraph 0123456789\n")
    expect result.exit_code == 1 and not io.exists("./.flood.md.handover")
  })
}
