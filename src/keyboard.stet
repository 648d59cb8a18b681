// Reads notebook lines from standard input, and writes the answers to them. A person at a terminal
// is prompted for each line. The commands decide which mistakes stop piped lines.
import error
import io
import unix { Terminal }

pub fn is_person() -> Bool { Terminal.is_terminal(:input) }

// Returns none at the end of the input, or when a person enters an empty line. A person isn't
// asked unless a line is `expected`.
pub fn next_line(edit input: io.Reader, expected: Str? = none) -> Text? {
  loop {
    if is_person() { io.write_stdout("(line {try expected}) ") }
    entered = input.read_line() else {
      if is_person() { say("") }  // Ctrl-D leaves the cursor after the prompt.
      return none
    }

    text = entered.utf8_lossy()
    if not text.is_blank() { return text }
    if is_person() { return none }
  }
}

// Output is written at once, so that it isn't lost if the run is interrupted.
pub fn say(message: Str) { io.write_stdout("{message}\n") }

// What a command fails with when it stops its piped lines.
pub fn stopped() -> error.Error {
  error.other("Stopped at that line. `status` shows how far it got.")
}

pub fn clear_screen() {
  if is_person() and Terminal.is_terminal(:output) { io.write_stdout("\u{1b}[H\u{1b}[2J") }
}
