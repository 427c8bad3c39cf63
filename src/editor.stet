// Runs the user's own text editor.
import error
import exec
import io
import shlex
import tasks
import ./draft { Draft }
import ./inbox
import ./messages
import ./permissions { Umask, with_umask }
import ./session
import ./story { Story }

const typing_script: [u8] = embed "typing.vim"
const messages_script: [u8] = embed "messages.vim"

// Goes before the user's line. It opens vim's inbox, and puts an option ahead of theirs, which may
// end with `--`.
const start_vim = `start() { vim=$1; shift; command exec 9< "$HANDOVER_VIM_INBOX"; exec "$vim" --cmd 'call execute(split($HANDOVER_VIM_SCRIPT, "\n"))' "$@"; }; start`

// `rejected` is an exit code other than 0, as from vim's :cq. `lost` means that the editor was
// killed or couldn't be run, so it says nothing about what the user wanted.
pub type Exit = accepted | rejected | lost

pub type Editor { child: exec.Child, is_vim: Bool, open_inbox: io.File? }

fn command_line() -> Text {
  if Env.get("VISUAL") is some(visual) and not visual.is_blank() { return "{visual}" }
  if Env.get("EDITOR") is some(editor) and not editor.is_blank() { return "{editor}" }
  "vi"
}

// As in git, the setting is a line for the shell, so it may have arguments.
pub type EditorCommand { line: Text, is_vim: Bool }

pub fn EditorCommand.from_env() -> EditorCommand {
  line = command_line()
  EditorCommand { line, is_vim: is_called_vim(line) and has_vims_timers(line) }
}

fn is_called_vim(line: Str) -> Bool {
  shlex.split(line) is some([program, ..]) and program.split('/').last() is some("vim" | "vi")
}

expect ["vi", "vim -u NONE", " '/my bin/vim' -n"].all(is_called_vim)
expect not ["nano", "nvi", "vim/ed", "ed vim", "'vim"].any(is_called_vim)

// `vi` may be another program, which would refuse vim's options.
fn has_vims_timers(line: Str) -> Bool {
  words: List<Text> = ["-c", "set -- {line}\nexec \"$1\" --version"]
  answer = exec.run(exec.any_program("sh", words), timeout: 5s) catch _ { return false }
  answer.output_if_ok() is some(version)
    and version.starts_with("VIM")
    and version.contains("+timers")
}

// `desk_path` is absolute, since an editor may change its folder. Vim shows `opening_messages`
// on its own screen. Dropping the result kills the editor.
pub fn Editor.start(
  command: EditorCommand,
  desk_path: Str,
  story: Story,
  draft: Draft,
  umask: Umask,
  opening_messages: [Text],
) -> Editor {
  file = "{desk_path}/{draft.file_from_desk()}"
  id = draft.owner().session
  var launch = "exec", open_inbox: io.File? = none
  var settings: List<exec.EnvVar> = [
    exec.any_env("HANDOVER_DESK", desk_path),
    exec.any_env("HANDOVER_STORY", story.name),
    exec.any_env("HANDOVER_TURN", "{draft.turn}"),
    exec.any_env("HANDOVER_SESSION", id),
  ]

  // The script isn't put in a file, where a colleague could change it and so run code as this user.
  if command.is_vim {
    launch = start_vim
    open_inbox = inbox.create(draft) catch _ { none }  // Messages are still printed without one.
    inbox_file = if open_inbox is none {
      "/dev/null"
    } else {
      "{desk_path}/{inbox.path_from_desk(draft)}"
    }

    settings += [
      exec.any_env("HANDOVER_VIM_SCRIPT", concat([typing_script, messages_script]).utf8_lossy()),
      exec.any_env("HANDOVER_VIM_INBOX", inbox_file),
      exec.any_env("HANDOVER_VIM_PRINTED", "{desk_path}/{inbox.printed_from_desk(draft)}"),
      exec.any_env("HANDOVER_VIM_MESSAGES", opening_messages.map(messages.line).join("\n")),
      exec.any_env("HANDOVER_VIM_DRAFT", file),
      exec.any_env("HANDOVER_VIM_SESSION", "{desk_path}/{session.folder(story, id)}"),
    ]
  }

  options = exec.Start {
    input: :inherit,
    output: :inherit,
    error: :inherit,
    group: :inherit,
    parent_death_signal: :hup,  // Editors rescue their unwritten text at a hangup.
    settings,
  }

  words: List<Text> = ["-c", "{launch} {command.line} \"$1\"", "sh", file]
  match with_umask(umask, () => exec.start(exec.any_program("sh", words), options)) {
    :started(child) => Editor { child, is_vim: command.is_vim, open_inbox }
    :not_runnable => fail error.other("can't start the editor: sh isn't a program")
    :failed(cause) => fail error.other("can't start sh for the editor: {cause}")
  }
}

// Tells the user something while the editor runs. Vim can't show it during a prompt or a shell
// command, so it's printed too. That comes first, since vim paints over it.
pub fn Editor.tell(self, message: Str) {
  if not @is_vim { return messages.interrupt(message) }
  messages.overlay(message)
  if @open_inbox is some(file) {
    file.add("{messages.line(message)}\n") catch _ {}
  }
}

// Returns none if the editor is still running after `time`.
pub fn Editor.wait(self, time: Duration) -> Exit? {
  match tasks.limit_waits(time, () => exec.wait_for_end(@child)) {
    :timed_out => none
    :exited(0) => :accepted
    :exited(126 | 127) | :killed(_) => :lost  // Those codes are the shell's, and typing.vim's.
    :exited(_) => :rejected
    :gone => panic("the editor's exit is only collected once")
  }
}
