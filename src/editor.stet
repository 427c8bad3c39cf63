// Runs the user's own text editor.
import error
import exec
import tasks
import ./draft { Draft }
import ./permissions { Umask, with_umask }

// `rejected` is an exit code other than 0, as from vim's :cq. `lost` means that the editor was
// killed or couldn't be run, so it says nothing about what the user wanted.
pub type Exit = accepted | rejected | lost

pub type Editor { child: exec.Child }

fn command_line() -> Text {
  if Env.get("VISUAL") is some(visual) and not visual.is_blank() { return "{visual}" }
  if Env.get("EDITOR") is some(editor) and not editor.is_blank() { return "{editor}" }
  "vi"
}

// `desk_path` is absolute, since an editor may change its folder. Dropping the result kills the
// editor.
pub fn Editor.start(desk_path: Str, story_name: Str, draft: Draft, umask: Umask) -> Editor {
  options = exec.Start {
    input: :inherit,
    output: :inherit,
    error: :inherit,
    group: :inherit,
    parent_death_signal: :hup,  // Editors rescue their unwritten text at a hangup.
    settings: [
      exec.any_env("HANDOVER_DESK", desk_path),
      exec.any_env("HANDOVER_STORY", story_name),
      exec.any_env("HANDOVER_TURN", "{draft.turn}"),
      exec.any_env("HANDOVER_SESSION", draft.owner().session),
    ],
  }

  // As in git, the setting is a line for the shell, so it may have arguments.
  words: List<Text> = [
    "-c",
    "exec {command_line()} \"$1\"",
    "sh",
    "{desk_path}/{draft.file_from_desk()}",
  ]
  match with_umask(umask, () => exec.start(exec.any_program("sh", words), options)) {
    :started(child) => Editor { child }
    :not_runnable => fail error.other("can't start the editor: sh isn't a program")
    :failed(cause) => fail error.other("can't start sh for the editor: {cause}")
  }
}

// Returns none if the editor is still running after `time`.
pub fn Editor.wait(self, time: Duration) -> Exit? {
  match tasks.limit_waits(time, () => exec.wait_for_end(@child)) {
    :timed_out => none
    :exited(0) => :accepted
    :exited(126 | 127) | :killed(_) => :lost  // Those codes are the shell's.
    :exited(_) => :rejected
    :gone => panic("the editor's exit is only collected once")
  }
}
