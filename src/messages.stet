// What a session tells its user.
import io
import printf

// Names come from other people, so they aren't allowed to control the terminal.
pub fn say(message: Str) {
  io.print_error("handover: {printf.replace_control_chars(message)}")
}
