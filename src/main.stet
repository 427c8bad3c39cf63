// handover: lets an urgent editor take a story from whoever has it open.
import cli
import io
import settings
import unix { Process }
import ./messages { say }
import ./roster { Rank }
import ./story { Story, StoryName }
import ./wrapper

// Lets colleagues take turns at a news story, and take it over when it can't wait.
data Handover {
  desk: cli.File?,  // the folder of stories (default: $HANDOVER_DESK, or this one)
  command: Command,
}

type Command =
  | edit_story(story: StoryName, Edit)  // open a story in your editor, or ask for it if it's held

data Edit {
  rank: Rank = :routine,     // corrections go ahead of routine edits
  deadline: Deadline = 30s,  // how long the holder has to answer
  idle: Idle = 2m,           // once it's yours, yield on request if you've been away this long
  name: Text?,               // what colleagues see you as (default: $USER)
}

type Deadline = Duration where it >= 1s, "must be at least 1s, so that the holder can answer"

type Idle = Duration where it >= 0s

Handover is cli.Cli { desk as "--desk FOLDER", command as "COMMAND" }
Command is cli.Cli { edit_story as "edit" }

Edit is cli.Cli {
  rank as "--rank",
  deadline as "--deadline DURATION",
  idle as "--idle DURATION",
  name as "--as NAME"
}

fn user_name() -> Text {
  if Env.get("USER") is some(user) { "{user}" } else { "user {Process.user()}" }
}

fn run(folder: Path, command: Command) -> u8 {
  match command {
    :edit_story(name, edit_options) => {
      desk = io.Folder.open_to_edit(folder)
      options = wrapper.Options {
        desk_path: io.real_path(folder),
        name: edit_options.name else user_name(),
        rank: edit_options.rank,
        deadline: edit_options.deadline.ms(),
        idle: edit_options.idle,
      }

      wrapper.run(Story.new(desk, name), options).exit_code
    }
  }
}

fn main() -> u8 {
  arguments = cli.read<Handover>("handover") catch e { return cli.report(e) }
  run(
    arguments.desk?.path() else settings.path("HANDOVER_DESK") else ".",
    arguments.command,
  ) catch e {
    say("{e}")
    1
  }
}
