// Helpers for the tests that run the real main on a simulated machine.
import server/scenarios { CommandResult, HostProcess, becomes_true, run_command }
import ./main

pub const working_file = "data/paperstock/storeroom"

pub fn on_new_computer(scene: fn()) {
  scenarios.run(main.main, autostart: false, settings: ["XDG_DATA_HOME=data"], scene)
}

// The storeroom has 20 of rice and 8 of palm oil, and has never been closed.
pub fn in_stocked_shop(scene: fn()) {
  on_new_computer(() => {
    run_all(["start", "new rice", "new palm oil", "in 20 rice", "in 8 palm oil"])
    scene()
  })
}

// Runs a command that has to succeed, and returns what it printed.
pub fn run(command: Str, input: Str = "") -> Text {
  outcome = run_command(command, input: input)
  expect outcome == CommandResult { stdout: outcome.stdout }
  outcome.stdout
}

pub fn run_all(commands: [Str]) {
  for command in commands { _ = run(command) }
}

pub fn notebook_lines(printed: Str) -> List<Text> {
  printed.lines().map(line => Text(line.trim())).filter(line => line.get(0)?.is_digit() == true)
}

// Closes the day, and returns the lines that it asks to have copied.
pub fn close_day() -> List<Text> { notebook_lines(run("close")) }

pub fn refusal(message: Str, exit_code: Int = 1) -> CommandResult {
  CommandResult { exit_code, stderr: "paperstock: {message}\n" }
}

// Returns the line with a wrong character at this offset in its text.
pub fn miscopied(line: Str, at: Int) -> Text {
  "{line[..at]}{if line[at] == 'X' { "Y" } else { "X" }}{line[at + 1..]}"
}

pub fn type_line(process: HostProcess, line: Str, answer: Str) {
  process.type_text("{line}\n")
  expect becomes_true(5s, () => process.terminal_output().contains(answer))
}

// Makes a backup in the folder "stick", and returns its path.
pub fn back_up() -> Text {
  scenarios.write_file("stick/label", "")
  name = run("backup stick").lines()[0].strip_prefix("Saved ") else panic("it says what it saved")
  "stick/{name}"
}
