// Helpers for tests that run the real main on a simulated machine.
import io
import sim
import tasks
import server/scenarios { CommandResult, HostProcess, read_file, run_command, start_command, wait }
import ./main as handover
import ./paragraphs

// What each colleague has typed, and their editor hasn't read yet.
pub shared port Keyboards = Typed { press, next }

pub type Typed { commands: Map<Text, Deque<Text>> = Map() }

pub fn Typed.new() -> Typed { Typed {} }

fn Typed.press(edit self, name: Str, command: Str) {
  @commands.get_or_insert(name, Deque<Text>()).push_back(command)
}

fn Typed.next(edit self, name: Str) -> Text? {
  @commands.get_or_insert(name, Deque<Text>()).pop_front()
}

// Stands in for the editor of the colleague that USER names. Like a real one, it has a buffer,
// and stays open if its file's folder is gone. `pause` and `exit` do what typing.vim does.
fn fake_editor() -> u8 {
  if Env.args().any(word => word.ends_with("--version")) {
    Console.print("VIM +timers")
    return 0
  }

  name = "{Env.get("USER") else panic("each session has a user")}"
  argument = copy Env.args().last() else panic("the draft is the last argument")
  file: Path = "{argument}"
  beside: Path = "{argument.parent_folder()}"
  var snapshots = 0
  {
    var buffer = io.read_text(file) catch io.Error { reason: :missing, .. } { "" }
    while tasks.sleep(50ms) is :woke {
      command = Keyboards.next(name) else continue
      match command.cut(' ') {
        ("add", some(paragraph)) => buffer.add("\n{paragraph}\n")
        ("replace", some(paragraph)) => buffer = "{paragraph}\n"
        ("change", some(words)) => {
          (from, some(to)) = words.cut(' ') else panic("two words")
          buffer = buffer.replace(from, to)
        }
        ("pause", _) => {
          io.save("{beside}/.typed-{snapshots + 1}", buffer)
          io.remove("{beside}/.typed-{snapshots}")
          snapshots += 1
        }
        ("clear", _) => buffer = ""
        ("write", how) => {
          io.save(file, buffer) catch e {
            if io.exists(file) { fail e }
          }

          if snapshots > 0 and how != "unnoticed" { io.remove("{beside}/.typed-{snapshots}") }
        }
        ("write_slowly", _) => {
          in_place = io.open_to_write(file)
          in_place.resize(0)
          in_place.add(buffer.bytes[..buffer.size - 4])
          while Keyboards.next(name) is none { _ = tasks.sleep(50ms) }  // Any key finishes it.
          in_place.add(buffer.bytes[buffer.size - 4..])
        }
        ("exit", some(code)) => {
          if snapshots > 0
              and io.exists("{Env.get("HANDOVER_VIM_SESSION") else panic("it's vim")}") {
            io.remove("{beside}/.typed-{snapshots}")
          }

          return u8(code.to_int() else panic("an exit code"))
        }
        else => panic("an unknown command")
      }
    }
  } catch _ {}

  1
}

pub const flood_story = "Flood hits town\n\nTwelve people were hurt.\n\nThe river rose overnight.\n"

// Plays the scene on a machine whose only story is flood.md, with that text.
pub fn in_newsroom(text: Str = "Lead.\n", scene: fn()) {
  files: [(Str, [u8])] = [("flood.md", text.bytes)]
  scenarios.run(
    handover.main,
    autostart: false,
    files: files,
    other_programs: _ => fake_editor(),
    scene,
  )
}

// Starts a session, and lets it settle.
pub fn open(name: Str, options: Str = "", story_name: Str = "flood.md") -> HostProcess {
  process = start_command("USER={name} edit {story_name} {options}")
  wait(500ms)
  process
}

// Runs a session to its end, so its editor's commands have to be typed ahead.
pub fn edit_as(name: Str, options: Str = "") -> CommandResult {
  run_command("USER={name} edit flood.md {options}")
}

// Queues commands for a colleague's editor, which needn't have started. They have semicolons
// between them.
pub fn type_ahead(name: Str, commands: Str) {
  for command in commands.split(';') { Keyboards.press(name, command.trim()) }
}

// Gives a running editor these commands, and time to carry them out.
pub fn keys(name: Str, commands: Str) {
  type_ahead(name, commands)
  wait(1s)
}

pub fn story() -> Text { read_file("flood.md") else "" }

// Returns the session that has made a draft in this turn.
fn session_of(turn: Int) -> Text? {
  author = try read_file(".flood.md.handover/turns/{turn}/author")
  copy (try author.cut_text(`"session":"`).1).cut('"').0
}

pub fn draft_file(turn: Int) -> Text {
  session = session_of(turn) else "none"
  ".flood.md.handover/turns/{turn}/draft-{session.first_bytes(10)}/flood.md"
}

pub fn draft(turn: Int) -> Text? { read_file(draft_file(turn)) }

// The command line of a command that's run from the editor of this turn.
pub fn from_turn(turn: Int, command: Str) -> Text {
  session = session_of(turn) else panic("that turn has an editor")
  "HANDOVER_STORY=flood.md HANDOVER_TURN={turn} HANDOVER_SESSION={session} {command}"
}

pub fn yield_turn(turn: Int) { expect run_command(from_turn(turn, "yield")).exit_code == 0 }

// The command line that dismisses this paragraph.
pub fn dismissal(paragraph: Str) -> Text { "dismiss flood.md {paragraphs.label(paragraph.bytes)}" }

pub fn dismiss(paragraph: Str) { expect run_command(dismissal(paragraph)) == CommandResult {} }

pub fn desk() -> Text {
  result = run_command("desk")
  expect result.exit_code == 0 and result.stderr == ""
  result.stdout
}

// The lines of the stranded paragraphs that the desk sees.
pub fn stranded() -> List<Text> {
  desk().lines().filter_map(line => copy line.strip_prefix("    | "))
}

pub fn delete_hidden_folder() { io.remove_tree("./.flood.md.handover") }

// Runs `steps`, and suspends whichever process makes that file operation while `meanwhile` runs.
// Returns both results. The second is none if the steps ended sooner.
pub fn suspend_at<A, B>(
  operation: Int,
  steps: concurrent fn() -> A,
  meanwhile: concurrent fn() -> B,
) -> (A, B?) {
  sim.pause_at_file_operation(operation, 1h, steps, _ => meanwhile())
}

// Has the test run once for each file operation up to `limit`. The steps have to end before that
// one, so that none is left out.
pub fn suspend_at_each<A, B>(
  limit: Int,
  steps: concurrent fn() -> A,
  meanwhile: concurrent fn() -> B,
) -> (A, B?) {
  operation = each(1..=limit)
  results = suspend_at(operation, steps, meanwhile)
  if operation == limit { expect results.1 is none }
  results
}

// Like `suspend_at_each`, but the command is killed there. Returns false if it ended sooner.
pub fn kill_at_each(limit: Int, command: Str) -> Bool {
  process = start_command(command)
  suspend_at_each(limit, () => process.wait_for_exit(1m), () => process.signal(:kill)).1 is not none
}
