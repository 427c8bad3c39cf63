// What a session tells its user.
import io
import printf
import unix { Terminal }

// Names come from other people, so they aren't allowed to control the terminal.
pub fn line(message: Str) -> Text { "handover: {printf.replace_control_chars(message)}" }

pub fn say(message: Str) { io.print_error(line(message)) }

// Like `say`, while an editor may have the screen. As write(1) does, it rings the bell and takes a
// line of its own, which may scroll the screen.
pub fn interrupt(message: Str) {
  if not Terminal.is_terminal(:error) { return say(message) }
  _ = Stderr.write("\u{7}\r\n{line(message)}\r\n")
}

// Like `interrupt`, but it's written over the top of the screen, and the cursor is put back. So
// nothing moves.
pub fn overlay(message: Str) {
  if not Terminal.is_terminal(:error) { return say(message) }
  _ = Stderr.write("\u{7}\u{1b}7\u{1b}[H\u{1b}[0;7m{line(message)}\u{1b}[m\u{1b}[K\u{1b}8")
}
