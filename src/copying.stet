// The commands that get the day into the notebook.
import error
import io
import system
import ./calendar
import ./disk
import ./inputs { Unlabelled }
import ./keyboard
import ./lines { Typed }
import ./slips
import ./spares { Step, TypedSpare }
import ./storeroom { Mismatch, SpareMismatch, Storeroom }

pub fn close(folder: Path) {
  claim before Console.print(_) { disk.change returned _ }

  today = calendar.today()

  // This saves even if nothing has moved. An earlier run may have been killed before its lines were
  // safe from a power cut, and they mustn't be copied until they are.
  show_what_waits(disk.change(folder, (edit room) => room.close(today)))
}

pub fn spare(folder: Path, step: Step) {
  claim before Console.print(_) { disk.change returned _ }

  storeroom = disk.change(folder, (edit room) => {
    if not room.add_spares(step) { fail error.other("No closed line is without a spare line.") }
  })

  show_what_waits(storeroom)
}

fn show_what_waits(storeroom: Storeroom) {
  if storeroom.count_waiting() == 0 {
    return Console.print("Nothing to copy. The notebook is up to date.")
  }

  Console.print("Copy this into the notebook, then type it back with `confirm`:\n")
  for line in storeroom.lines_to_copy() { Console.print("{line}") }
  for line in storeroom.spares_to_copy() { Console.print("{line}") }
}

// Each line is saved as it's confirmed, and the storeroom isn't locked while she types.
pub fn confirm(folder: Path) {
  var storeroom = disk.load(folder), input = io.stdin()
  if keyboard.is_person() and storeroom.count_waiting() > 0 {
    // Typing from the screen would say nothing about what's in the notebook.
    keyboard.clear_screen()
    keyboard.say("Type each line from the notebook, with its number. An empty line stops.")
  }

  while keyboard.next_line(edit input, first_waiting(storeroom)) is some(text) {
    entered = inputs.parse(text) catch Unlabelled(mistake) {
      flag(mistake.advice)
      continue
    }

    storeroom = disk.change(folder, (edit room) => match entered {
      :ordinary(typed) | :lost(typed) => room.confirm(typed) catch Mismatch(mismatch) {
        fail Miscopied { advice: explain(mismatch, typed) }
      }
      :spare(typed) => room.confirm_spare(typed) catch SpareMismatch(mismatch) {
        fail Miscopied { advice: explain_spare(mismatch, typed) }
      }
    }) catch Miscopied(mistake) {
      flag(mistake.advice)
      continue
    }

    keyboard.say("{entered.title()} is right.")
  }

  if first_waiting(storeroom) is some(first) {
    title = system.unquoted_line(
      if storeroom.waiting.is_empty() { "Spare line {first}" } else { "Line {first}" }
    )
    fail error.other("{title} isn't confirmed, so it stays in the next entry. See `close`.")
  }

  keyboard.say("Every line is confirmed.")
}

// A person can try the line again, but any mistake stops piped lines.
fn flag(mistake: Str) {
  keyboard.say(mistake)
  if not keyboard.is_person() { fail keyboard.stopped() }
}

// Its number, or its label if only spare lines wait.
fn first_waiting(storeroom: Storeroom) -> Text? {
  storeroom.waiting.first().map(number => "{number}")
    else storeroom.waiting_spares.first().map(label => "{label}")
}

type Miscopied { advice: Text }

fn explain(mismatch: Mismatch, typed: Typed) -> Text {
  match mismatch {
    :no_such_line => "There is no line {typed.number} yet. Check its number."
    :differs_from(line) =>
      "Line {line.number} is different. Make sure that the notebook says this, and type it again:\n"
        + slips.point_out(line, typed)
  }
}

fn explain_spare(mismatch: SpareMismatch, typed: TypedSpare) -> Text {
  match mismatch {
    :no_such_spare => "There is no spare line {typed.label}. Check its label."
    :differs_from(spare) => "Spare line {spare.label} is different. Make sure that the notebook says this, and type it again:\n"
      + slips.point_out_spare(spare, typed)
  }
}
