// The command line, and one colleague's edit from start to finish.
import server/scenarios { CommandResult, read_file, run_command }
import ./newsroom { Keyboards, Typed, draft, in_newsroom, keys, open, story }

with Keyboards = Typed.new()

test "the draft is saved when the editor exits, and not before" with scenarios {
  in_newsroom(() => {
    ann = open("Ann")
    keys("Ann", "add Second.; write")
    expect story() == "Lead.\n" and draft(1) == "Lead.\n\nSecond.\n"

    keys("Ann", "exit 0")
    expect story() == "Lead.\n\nSecond.\n" and ann.exit_code() == 0
    expect ann.stderr() == "handover: you have flood.md, as turn 1\nhandover: saved flood.md\n"
  })
}

test "a new story is created by its first save" with scenarios {
  in_newsroom(() => {
    _ = open("Ann", story_name: "fire.md")
    keys("Ann", "replace Smoke.; write; exit 0")
    expect read_file("fire.md") == "Smoke.\n"
  })
}

test "an editor that gives up saves nothing" with scenarios {
  in_newsroom(() => {
    ann = open("Ann")
    keys("Ann", "add Wrong.; write; exit 1")
    expect story() == "Lead.\n" and ann.exit_code() == 1
  })
}

test "a name that isn't a file in the desk's folder is refused" with scenarios {
  in_newsroom(() => {
    expect run_command("edit {each("../flood.md", "a/b", ".flood.md.handover")}").exit_code == 2
    expect run_command("edit flood.md --deadline 0s").exit_code == 2
  })
}

test "save and yield need a session" with scenarios {
  in_newsroom(() => {
    expect run_command(each("save", "yield")) == CommandResult {
      exit_code: 1,
      stderr: "handover: run this from an editor that `handover edit` started\n",
    }
  })
}
