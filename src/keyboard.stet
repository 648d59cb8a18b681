// Reads notebook lines from standard input. A person at a terminal is prompted, and can try a line
// again. Piped lines can't be corrected, so they stop at the first mistake.
import error
import io
import unix { Terminal }
import ./inputs { Input, Unlabelled }

pub fn is_person() -> Bool { Terminal.is_terminal(:input) }

// Returns none at the end of the input, or when a person enters an empty line. A person isn't
// asked unless a line is `expected`.
pub fn next_line(edit input: io.Reader, expected: Str?) -> Input? {
  loop {
    if is_person() { io.write_stdout("(line {try expected}) ") }
    entered = input.read_line() else {
      if is_person() { say("") }  // Ctrl-D leaves the cursor after the prompt.
      return none
    }

    text = entered.utf8_lossy()
    if text.is_blank() {
      if is_person() { return none }
      continue
    }

    return inputs.parse(text) catch Unlabelled(mistake) {
      flag(mistake.advice)
      continue
    }
  }
}

// Output is written at once, so that it isn't lost if the run is interrupted.
pub fn say(message: Str) { io.write_stdout("{message}\n") }

pub fn flag(mistake: Str) {
  say(mistake)
  stop_if_piped()
}

pub fn stop_if_piped() {
  if not is_person() {
    fail error.other("Stopped at that line. `status` shows how far it got.")
  }
}

pub fn clear_screen() {
  if is_person() and Terminal.is_terminal(:output) { io.write_stdout("\u{1b}[H\u{1b}[2J") }
}
