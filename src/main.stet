// handover: lets an urgent editor take a story from whoever has it open.
import cli
import exec
import io
import settings
import unix { Process }
import ./caveats
import ./desk as desk_view
import ./draft { Draft }
import ./editor { EditorCommand }
import ./from_editor
import ./messages { say }
import ./outcome { Outcome }
import ./permissions
import ./roster { Rank, Roster }
import ./saving
import ./session { Session }
import ./story { Story, StoryName }
import ./stranded
import ./takeover
import ./wrapper

// No new turn begins until the last holder has been fenced.
claim before Roster.grant(granting, _) {
  if granting.seat is :released(former, _) { session.fence(id: former.who.session) returned true }
}

// Every time that the roster is given has just been read from the clock.
claim before Roster.file_request(now: time) { last takeover.now returned time }
claim before Roster.start_deadlines(now: time) { last takeover.now returned time }
claim before Roster.grant(now: time) { last takeover.now returned time }
claim before Roster.answer(now: time) { last takeover.now returned time }
claim before Roster.hold(now: time) { last takeover.now returned time }
claim before Roster.enforce_deadlines(now: time) { last takeover.now returned time }

// A session only loses its turn or its place for being dead if its lock was found to be gone.
claim before Roster.drop_dead(_, id) { last session.is_alive(id: id) returned false }

// Otherwise a turn is ended by a deadline, or by its own session or that session's editor.
claim never uses Roster.release except [
  Roster.drop_dead,
  Roster.answer,
  wrapper.Wrapper.leave,
  from_editor.yield_story,
]

// A wrapper only leaves once its editor has ended. Until then it can only answer.
claim before wrapper.Wrapper.leave { wrapper.Wrapper.run_editor returned _ }
claim never uses Roster.answer except [wrapper.Wrapper.open_draft, wrapper.Wrapper.answer_requests]

// Apart from running the editor, these are all the ways in which the program changes a file.
claim never uses files except [
  files.read,
  exec.start,
  exec.run,
  io.Folder.open_to_edit,
  io.Folder.lock,
  session.fence,
  io.Folder.save,
  io.Folder.stage,
  io.Folder.rename,
  io.Folder.rename_new,
  io.Folder.remove,
  io.Folder.make_folders,
  io.Folder.create_new,
  io.File.add,
]

// A story is only ever written by a rename out of a session's folder. Drafts and ledger entries are
// only written through their open folders, since after a deletion their names are someone else's.
claim before io.Folder.save(folder, _) { is_turns(folder) }
claim before io.Folder.create_new(folder, _) { is_turns(folder) }
claim before io.Folder.stage(at: path) { is_temporary(path) }

claim before io.Folder.rename(folder, from, _, _, into) inside session.publish, saving.record_save {
  (any session.folder returned own { from == "{own}/save" }) or (is_turns(folder) and into is none)
}

// A story is never blanked, or replaced by a file that Linux has just said is being written.
claim before session.publish(_, _, text) { not text.trim().is_empty() }

claim before session.publish {
  last io.Folder.is_open_for_writing returned some(false)
    or last io.Folder.is_open_for_writing returned none
}

// It's only ever given what's in the draft's own file, and never what was just typed.
claim before session.publish(_, _, text) {
  last Draft.text returned some(text) and last caveats.is_only_typed(text: text) returned false
}

// Nor is it given a resumed draft that its holder hasn't written.
claim before session.publish(_, _, text) { last caveats.is_only_resumed(text: text) returned false }

// No ledger entry is replaced, and neither an entry nor a draft is removed.
claim before io.Folder.rename_new(_, from, _, _, into) {
  is_hidden_in("staging/", from) and into is some(folder) and folder.name.ends_with("/ledger")
}

claim before io.Folder.remove(_, path) { is_temporary(path) }

// Drafts and ledger entries are synced.
claim before io.Folder.save(durable: is_durable) { is_durable }
claim before io.Folder.rename_new(durable: is_durable) { is_durable }

// A session's folder is only made under a new random name, so a fenced one never comes back.
claim before io.Folder.make_folders(folder, path) inside Session.begin,
    Story.prepare,
    Draft.create,
    Draft.store {
  is_turns(folder)
    or (is_hidden_in("", path) and (not is_hidden_in("sessions/", path) or Random.bytes called))
}

spec fn is_turns(folder: io.Folder) -> Bool { folder.name.ends_with("/turns") }

// Whether the path is in a story's hidden folder, and goes on with `folder`. No story's name begins
// with a dot.
spec fn is_hidden_in(folder: [u8], path: [u8]) -> Bool {
  path.starts_with(".") and path.cut('/').1 is some(below) and below.starts_with(folder)
}

spec fn is_temporary(path: [u8]) -> Bool {
  is_hidden_in("staging/", path) or is_hidden_in("sessions/", path)
}

// Lets colleagues take turns at a news story, and take it over when it can't wait.
data Handover {
  desk: cli.File?,  // the folder of stories (default: $HANDOVER_DESK, or this one)
  command: Command,
}

type Command =
  | edit_story(story: StoryName, Edit)  // open a story in your editor, or ask for it if it's held
  | save  // from inside the editor: save your draft as the story, and carry on
  | hold(duration: HoldLength)  // from inside the editor: have routine requests wait this long
  | yield_story  // from inside the editor: hand the story over now, with your draft
  | desk(stories: List<StoryName>)  // show who has each story, and any stranded paragraphs
  | dismiss(story: StoryName, labels: Labels)  // take reviewed paragraphs off the desk's list

data Edit {
  rank: Rank = :routine,     // corrections go ahead of routine edits
  deadline: Deadline = 30s,  // how long the holder has to answer
  idle: Idle = 2m,           // once it's yours, yield on request if you've been away this long
  from_saved: Bool,          // start from the saved story, and park any unsaved draft
  name: Text?,               // what colleagues see you as (default: $USER)
}

type Deadline = Duration where it >= 1s, "must be at least 1s, so that the holder can answer"

type HoldLength = Duration where 1s <= it <= 15m, "must be from 1s to 15m"

type Labels = List<Text> where it.size > 0
type Idle = Duration where it >= 0s

Handover is cli.Cli { desk as "--desk FOLDER", command as "COMMAND" }
Command is cli.Cli { edit_story as "edit", yield_story as "yield" }

Edit is cli.Cli {
  rank as "--rank",
  deadline as "--deadline DURATION",
  idle as "--idle DURATION",
  from_saved as "--from-saved",
  name as "--as NAME"
}

fn user_name() -> Text {
  if Env.get("USER") is some(user) { "{user}" } else { "user {Process.user()}" }
}

fn run(folder: Path, command: Command) -> Outcome {
  claim before wrapper.run(_, options) {
    command is :edit_story(_, given)
      and options.rank == given.rank
      and options.deadline == given.deadline.ms()
      and options.from_saved == given.from_saved
  }

  claim before from_editor.hold(_, _, length) { command is :hold(given) and length == given }

  desk = io.Folder.open_to_edit(folder)
  match command {
    :edit_story(name, given) => {
      options = wrapper.Options {
        desk_path: io.real_path(folder),
        name: given.name else user_name(),
        rank: given.rank,
        deadline: given.deadline.ms(),
        idle: given.idle,
        from_saved: given.from_saved,
        editor: EditorCommand.from_env(),
        own_umask: permissions.adopt(desk),
      }

      wrapper.run(Story.prepare(desk, name), options)
    }
    :save => {
      _ = permissions.adopt(desk)
      from_editor.on_own_draft(desk, from_editor.save)
    }
    :hold(length) => {
      _ = permissions.adopt(desk)
      from_editor.on_own_draft(desk, (story, draft) => from_editor.hold(story, draft, length))
    }
    :yield_story => {
      _ = permissions.adopt(desk)
      from_editor.on_own_draft(desk, from_editor.yield_story)
    }
    :desk(names) => desk_view.show(desk, names)
    :dismiss(name, labels) => {
      _ = permissions.adopt(desk)
      story = Story.open(desk, name) else fail stranded.not_stranded(name, labels[0])
      stranded.dismiss(story, takeover.living_roster(story), labels)
      :done
    }
  }
}

fn main() -> u8 {
  arguments = cli.read<Handover>("handover") catch e { return cli.report(e) }
  folder = arguments.desk?.path() else settings.path("HANDOVER_DESK") else "."
  run(folder, arguments.command).exit_code catch e {
    say("{e}")
    Outcome.failed.exit_code
  }
}
