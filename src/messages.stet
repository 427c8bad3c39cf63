// What a session tells its user.
import io
import printf
import unix { Terminal }

// Names come from other people, so they aren't allowed to control the terminal.
pub fn line(message: Str) -> Text { "handover: {printf.replace_control_chars(message)}" }

pub fn say(message: Str) { io.print_error(line(message)) }

// Like `say`, while the editor may have the screen. As write(1) does, it rings the bell and takes a
// line of its own.
pub fn interrupt(message: Str) {
  if not Terminal.is_terminal(:error) { return say(message) }
  _ = Stderr.write("\u{7}\r\n{line(message)}\r\n")
}
