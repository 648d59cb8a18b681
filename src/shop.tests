// Helpers for the tests that run the real main on a simulated machine.
import server/scenarios { CommandResult, HostProcess, becomes_true, run_command }
import ./main

pub const working_file = "data/paperstock/storeroom"

pub fn on_new_computer(scene: fn()) {
  scenarios.run(main.main, autostart: false, settings: ["XDG_DATA_HOME=data"], scene)
}

// The storeroom has 20 of rice and 8 of palm oil, and has never been closed.
pub fn in_stocked_shop(scene: fn()) {
  on_new_computer(() => {
    run_all(["start", "new rice", "new palm oil", "in 20 rice", "in 8 palm oil"])
    scene()
  })
}

// What `stock` shows in that shop.
pub const monday_stock = "palm oil   8\nrice      20\n"

// Runs a command that has to succeed, and returns what it printed.
pub fn run(command: Str, input: Str = "") -> Text {
  outcome = run_command(command, input: input)
  expect outcome == CommandResult { stdout: outcome.stdout }
  outcome.stdout
}

pub fn run_all(commands: [Str]) {
  for command in commands { _ = run(command) }
}

// Pipes lines to `replay`, which has to succeed, and returns what it printed.
pub fn replay(typed: [Text]) -> Text { run("replay", typed.join("\n")) }

// Pipes lines to `replay`, which may flag them.
pub fn try_replay(typed: [Text]) -> CommandResult { run_command("replay", input: typed.join("\n")) }

pub fn notebook_lines(printed: Str) -> List<Text> {
  printed.lines().map(line => Text(line.trim())).filter(line => line.get(0)?.is_digit() == true)
}

// Closes the day, and returns the lines that it asks to have copied.
pub fn close_day() -> List<Text> { notebook_lines(run("close")) }

// Closes the day, and copies and confirms its lines.
pub fn copy_day(edit notebook: List<Text>) {
  entry = close_day()
  _ = run("confirm", entry.join("\n"))
  notebook.extend(entry)
}

// Restores from these lines alone, and returns those that it keeps. That's all of them, unless the
// last entry was only partly copied.
pub fn start_again_with(notebook: [Text]) -> List<Text> {
  run_all(["restore --replace"])
  _ = replay(notebook)
  var kept = copy notebook
  while run_command("finish {kept.size}").exit_code != 0 {
    _ = kept.pop() else panic("a blank notebook can be restored")
  }

  kept
}

// The command in backquotes that begins like this.
pub fn offered(said: Str, start: Str) -> Str? {
  said.split('`').first_where(part => part.starts_with(start))
}

pub fn refusal(message: Str, exit_code: Int = 1) -> CommandResult {
  CommandResult { exit_code, stderr: "paperstock: {message}\n" }
}

// Returns the line with a wrong character at this offset in its text.
pub fn miscopied(line: Str, at: Int) -> Text {
  "{line[..at]}{if line[at] == 'X' { "Y" } else { "X" }}{line[at + 1..]}"
}

pub fn type_line(process: HostProcess, line: Str, answer: Str) {
  process.type_text("{line}\n")
  expect becomes_true(5s, () => process.terminal_output().contains(answer))
}

// Makes a backup in the folder "stick", and returns its path.
pub fn back_up() -> Text {
  scenarios.write_file("stick/label", "")
  name = run("backup stick").lines()[0].strip_prefix("Saved ") else panic("it says what it saved")
  "stick/{name}"
}

// A whole notebook of four days. Its entries end at lines 3, 5, 6 and 8.
pub const sample_notebook: List<Text> = [
  "1: JEHJ NJD4 J824 YG0C DWF8 RYDV",
  "2: CY60 JJ8Y 140E KY0J 80H9 WVK1",
  "3: 0HND 0H2Q Q6DR JD87",
  "4: H021 KN60 JY13 3JE2 KD1N 8VM1",
  "5: J9JR F9KJ",
  "6: 4207 2A51 FY95 3JC3",
  "7: H021 K0CM Y171 45D0 NAEA TN3D",
  "8: 18Y5 YY7M",
]

// Its set of three spare lines.
pub const sample_spares: List<Text> = [
  "1-7/3: NENM X80R 48A8 68VE PMY9 WG59",
  "2-8/3: 0HQY 1V46 140E KY0J 80H9 WVK1",
  "3-6/3: 4KNM 2W7R 75PY N0MA 0000 0000",
]

// What each line begins with, such as "3" or "2-8/3".
pub fn labels_of(lines: [Text]) -> List<Text> { lines.map(line => Text(line.cut(':').0)) }
