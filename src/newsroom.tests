// Helpers for tests that run the real main on a simulated machine.
import io
import tasks
import server/scenarios { HostProcess, read_file, run_command, start_command, wait }

// What each colleague has typed, and their editor hasn't read yet.
pub shared port Keyboards = Typed { press, next }

pub type Typed { commands: Map<Text, Deque<Text>> = Map() }

pub fn Typed.new() -> Typed { Typed {} }

fn Typed.press(edit self, name: Str, command: Str) {
  @commands.get_or_insert(name, Deque<Text>()).push_back(command)
}

fn Typed.next(edit self, name: Str) -> Text? {
  @commands.get_or_insert(name, Deque<Text>()).pop_front()
}

// Stands in for the editor of the colleague that USER names. Like a real one, it has a buffer,
// and stays open if its file's folder is gone. `pause` and `exit` do what typing.vim does.
pub fn fake_editor() -> u8 {
  if Env.args().any(word => word.ends_with("--version")) {
    Console.print("VIM +timers")
    return 0
  }

  name = "{Env.get("USER") else panic("each session has a user")}"
  argument = copy Env.args().last() else panic("the draft is the last argument")
  file: Path = "{argument}"
  beside: Path = "{argument.parent_folder()}"
  var copies = 0
  {
    var buffer = io.read_text(file) catch io.Error { reason: :missing, .. } { "" }
    while tasks.sleep(50ms) is :woke {
      command = Keyboards.next(name) else continue
      match command.cut(' ') {
        ("add", some(paragraph)) => buffer.add("\n{paragraph}\n")
        ("replace", some(paragraph)) => buffer = "{paragraph}\n"
        ("change", some(words)) => {
          (from, some(to)) = words.cut(' ') else panic("two words")
          buffer = buffer.replace(from, to)
        }
        ("pause", _) => {
          io.save("{beside}/.typed-{copies + 1}", buffer)
          io.remove("{beside}/.typed-{copies}")
          copies += 1
        }
        ("clear", _) => buffer = ""
        ("write", how) => {
          io.save(file, buffer) catch e {
            if io.exists(file) { fail e }
          }

          if copies > 0 and how != "unnoticed" { io.remove("{beside}/.typed-{copies}") }
        }
        ("write_slowly", _) => {
          in_place = io.open_to_write(file)
          in_place.resize(0)
          in_place.add(buffer.bytes[..buffer.size - 4])
          while Keyboards.next(name) is none { _ = tasks.sleep(50ms) }  // Any key finishes it.
          in_place.add(buffer.bytes[buffer.size - 4..])
        }
        ("exit", some(code)) => {
          if copies > 0 and io.exists("{Env.get("HANDOVER_VIM_SESSION") else panic("it's vim")}") {
            io.remove("{beside}/.typed-{copies}")
          }

          return u8(code.to_int() else panic("an exit code"))
        }
        else => panic("an unknown command")
      }
    }
  } catch _ {}

  1
}

// Starts a session, and lets it settle.
pub fn open(name: Str, options: Str = "", story_name: Str = "flood.md") -> HostProcess {
  process = start_command("USER={name} edit {story_name} {options}")
  wait(500ms)
  process
}

// Gives a colleague's editor these commands, which have semicolons between them.
pub fn keys(name: Str, commands: Str) {
  for command in commands.split(';') { Keyboards.press(name, command.trim()) }
  wait(1s)
}

pub fn story() -> Text { read_file("flood.md") else "" }

// Returns the session that has made a draft in this turn.
fn session_of(turn: Int) -> Text? {
  author = try read_file(".flood.md.handover/turns/{turn}/author")
  copy (try author.cut_text(`"session":"`).1).cut('"').0
}

pub fn draft_file(turn: Int) -> Text {
  session = session_of(turn) else "none"
  ".flood.md.handover/turns/{turn}/draft-{session.first_bytes(10)}/flood.md"
}

pub fn draft(turn: Int) -> Text? { read_file(draft_file(turn)) }

// The command line of a command that's run from the editor of this turn.
pub fn from_turn(turn: Int, command: Str) -> Text {
  session = session_of(turn) else panic("that turn has an editor")
  "HANDOVER_STORY=flood.md HANDOVER_TURN={turn} HANDOVER_SESSION={session} {command}"
}

pub fn desk() -> Text {
  result = run_command("desk")
  expect result.exit_code == 0 and result.stderr == ""
  result.stdout
}

// The lines of the stranded paragraphs that the desk sees.
pub fn stranded() -> List<Text> {
  desk().lines().filter_map(line => copy line.strip_prefix("    | "))
}

pub fn delete_hidden_folder() { io.remove_tree("./.flood.md.handover") }
