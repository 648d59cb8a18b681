// The commands that get the day into the notebook.
import error
import io
import ./calendar
import ./disk
import ./keyboard
import ./lines { Typed }
import ./slips
import ./spares { Step }
import ./storeroom { Mismatch, Storeroom }

pub fn close(folder: Path) {
  claim before Console.print(_) { disk.change returned _ }

  today = calendar.today()

  // This saves even if nothing has moved. An earlier run may have been killed before its lines were
  // safe from a power cut, and they mustn't be copied until they are.
  show_what_waits(disk.change(folder, (edit room) => room.close(today)))
}

pub fn spare(folder: Path, step: Step) {
  claim before Console.print(_) { disk.change returned _ }

  storeroom = disk.change(folder, (edit room) => {
    if not room.add_spares(step) { fail error.other("No closed line is without a spare line.") }
  })

  show_what_waits(storeroom)
}

fn show_what_waits(storeroom: Storeroom) {
  if storeroom.count_waiting() == 0 {
    return Console.print("Nothing to copy. The notebook is up to date.")
  }

  Console.print("Copy this into the notebook, then type it back with `confirm`:\n")
  for line in storeroom.lines_to_copy() { Console.print("{line}") }
  for line in storeroom.spares_to_copy() { Console.print("{line}") }
}

// Each line is saved as it's confirmed, and the storeroom isn't locked while she types.
pub fn confirm(folder: Path) {
  var waiting = disk.load(folder).waiting, input = io.stdin()
  if keyboard.is_person() and not waiting.is_empty() {
    // Typing from the screen would say nothing about what's in the notebook.
    keyboard.clear_screen()
    keyboard.say("Type each line from the notebook, with its number. An empty line stops.")
  }

  while keyboard.next_line(edit input, waiting.first()) is some(typed) {
    storeroom = disk.change(folder, (edit room) => room.confirm(typed)) catch Mismatch(mismatch) {
      keyboard.flag(explain(mismatch, typed))
      continue
    }

    waiting = storeroom.waiting
    keyboard.say("Line {typed.number} is right.")
  }

  if waiting.first() is some(first) {
    fail error.other("Line {first} isn't confirmed, so it stays in the next entry. See `close`.")
  }

  keyboard.say("Every line is confirmed.")
}

fn explain(mismatch: Mismatch, typed: Typed) -> Text {
  match mismatch {
    :no_such_line => "There is no line {typed.number} yet. Check its number."
    :differs_from(line) =>
      "Line {line.number} is different. Make sure that the notebook says this, and type it again:\n"
        + slips.point_out(line, typed)
  }
}
