// The commands that get the day into the notebook.
import error
import io
import system
import ./calendar
import ./disk
import ./inputs { Heading, Input, Unlabelled }
import ./keyboard
import ./slips
import ./spares { Step }
import ./storeroom { Mismatch, Storeroom }

pub fn close(folder: Path) {
  claim before Console.print(_) { disk.change returned _ }

  today = calendar.today()

  // This saves even if nothing has moved. An earlier run may have been killed before its lines were
  // safe from a power cut, and they mustn't be copied until they are.
  show_what_waits(disk.change(folder, (edit room) => room.close(today)))
}

pub fn spare(folder: Path, step: Step) {
  claim before Console.print(_) { disk.change returned _ }

  storeroom = disk.change(folder, (edit room) => {
    if not room.add_spares(step) { fail error.other("No closed line is without a spare line.") }
  })

  show_what_waits(storeroom)
}

fn show_what_waits(storeroom: Storeroom) {
  if storeroom.count_waiting() == 0 {
    return Console.print("Nothing to copy. The notebook is up to date.")
  }

  Console.print("Copy this into the notebook, then type it back with `confirm`:\n")
  for line in storeroom.lines_to_copy() { Console.print("{line}") }
  for line in storeroom.spares_to_copy() { Console.print("{line}") }
}

// Each line is saved as it's confirmed, and the storeroom isn't locked while she types.
pub fn confirm(folder: Path) {
  var storeroom = disk.load(folder), input = io.stdin()
  if keyboard.is_person() and storeroom.count_waiting() > 0 {
    // Typing from the screen would say nothing about what's in the notebook.
    keyboard.clear_screen()
    keyboard.say("Type each line from the notebook, with its number. An empty line stops.")
  }

  while keyboard.next_line(edit input, first_waiting(storeroom)?.text()) is some(text) {
    entered = inputs.parse(text) catch Unlabelled(mistake) {
      flag(mistake.advice)
      continue
    }

    storeroom = disk.change(folder, (edit room) => match entered {
      :ordinary(typed) | :lost(typed) => room.confirm(typed)
      :spare(typed) => room.confirm_spare(typed)
    }) catch Mismatch(mismatch) {
      flag(explain(mismatch, entered))
      continue
    }

    keyboard.say("{entered.title()} is right.")
  }

  if first_waiting(storeroom) is some(first) {
    title = system.unquoted_line(first.title())
    fail error.other("{title} isn't confirmed, so it stays in the next entry. See `close`.")
  }

  keyboard.say("Every line is confirmed.")
}

// A person can try the line again, but any mistake stops piped lines.
fn flag(mistake: Str) {
  keyboard.say(mistake)
  if not keyboard.is_person() { fail keyboard.stopped() }
}

// Spare lines wait after the ordinary ones.
fn first_waiting(storeroom: Storeroom) -> Heading? {
  if storeroom.waiting.first() is some(number) { return :number(number) }
  :label(try storeroom.waiting_spares.first())
}

fn explain(mismatch: Mismatch, entered: Input) -> Text {
  heading = entered.heading()
  match mismatch {
    :no_such_line => match heading {
      :number(number) => "There is no line {number} yet. Check its number."
      :label(label) => "There is no spare line {label}. Check its label."
    }
    :differs_from(right) =>
      "{heading.title()} is different. Make sure that the notebook says this, and type it again:\n"
        + slips.point_out(heading, right, entered)
  }
}
