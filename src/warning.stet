// Tells the user of input that was left out, or looks wrong.
import io
import printf

// Names come from the input files, so they mustn't be able to act on the terminal.
pub fn warn(message: Str) {
  io.print_error("league: warning: {printf.replace_control_chars(message)}")
}
