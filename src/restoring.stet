// The commands that bring the stock back from a backup and the notebook.
import error
import io
import ./backups
import ./disk
import ./keyboard
import ./lines { Typed }
import ./rebuild { Fault, Progress, Rebuild }
import ./slips
import ./storeroom { Storeroom }

pub fn begin(folder: Path, backup: Path?, up_to: Int?, may_replace: Bool) {
  whole = if backup is some(file) { disk.read_backup(file) } else { Storeroom.new() }
  rebuild = Rebuild(if up_to is some(last) { whole.up_to(last) } else { whole })
  if disk.begin_rebuild(folder, rebuild, may_replace) is some(name) {
    Console.print("The old working file is kept in its folder, as {name}.")
  }

  if backup is not none {
    part = if up_to is none { "backup" } else { "part of the backup that's used" }
    Console.print("The {part} has {backups.describe(rebuild.storeroom)}.")
  }

  Console.print(next_steps(rebuild))
}

pub fn next_steps(rebuild: Rebuild) -> Text {
  "Use `replay` to type in the notebook from line {rebuild.number_to_ask_for()}.\n"
    + "When it has no more lines, use `finish` with the number of its last one."
}

// Each line is saved before it's answered, so this can be stopped at any moment and run again.
pub fn replay(folder: Path) {
  claim before announce(_, _, _) { last disk.change_rebuild returned _ }

  var rebuild = disk.load_rebuild(folder), input = io.stdin()
  if keyboard.is_person() {
    keyboard.say(
      "Type each line with its number, and ? where you can't read it. An empty line stops."
    )
  }

  while keyboard.next_line(edit input, "{rebuild.number_to_ask_for()}") is some(entered) {
    :ordinary(typed) = entered else {
      keyboard.flag("Spare lines can't be used in a restore yet.")
      continue
    }

    var progress = Progress.already_known
    rebuild = disk.change_rebuild(
      folder,
      (edit saved) => progress = saved.accept(typed),
    ) catch Fault(fault) {
      keyboard.flag(explain(fault, typed, disk.load_rebuild(folder)))
      continue
    }

    announce(progress, typed, rebuild)
  }

  keyboard.say(next_steps(rebuild))
}

fn announce(progress: Progress, typed: Typed, rebuild: Rebuild) {
  match progress {
    :already_known => keyboard.say("Line {typed.number} is already here, and isn't counted again.")
    :entry_goes_on => keyboard.say("Line {typed.number} is right. Its entry goes on.")
    :entry_applied => keyboard.say(
      "Line {typed.number} is right. The stock is back to the closing on {rebuild.storeroom.closing.date}."
    )
    :entry_dropped => keyboard.flag(
      "Line {typed.number} doesn't agree with the rest of its entry, so none of that is counted. "
        + "Type it again from line {rebuild.next_number()}."
    )
  }
}

fn explain(fault: Fault, typed: Typed, rebuild: Rebuild) -> Text {
  // She may mean the next line, or be repeating one of its entry.
  chain = rebuild.storeroom.closing.chain
  is_repeat = rebuild.unfinished.any(line => line.number == typed.number)
  guess = slips.guess(typed, rebuild.next_number(), chain)
    else if is_repeat { slips.guess(typed, typed.number, chain) } else { none }
  if guess is some(likely) {
    return "Line {typed.number} fails its check. Most likely {likely.slip.description}.\n"
      + "If this could be what was meant, correct the notebook and type it in:\n"
      + slips.point_out(likely.line, typed)
  }

  match fault {
    :skips_ahead => "Line {rebuild.next_number()} is missing: that was line {typed.number}."
    :differs_from(line) =>
      "There is already a different line {line.number}. If it's only a slip, correct the notebook "
        + "and type it in:\n{slips.point_out(line, typed)}\n"
        + "Otherwise the backup is from another notebook, or has a line that was later given up. "
        + "In that last case, begin again with `restore BACKUP --replace --up-to {line.number - 1}`."
    :fails_check =>
      "Line {typed.number} fails its check, and no single slip explains it. Compare every "
        + "character, and make sure that it's the right line of the right notebook."
        + how_to_check_backup(rebuild)
  }
}

// Every new line fails its check if the backup has lines that aren't the notebook's.
fn how_to_check_backup(rebuild: Rebuild) -> Text {
  last = rebuild.storeroom.lines.size
  if rebuild.last_typed == last { return "" }
  "\nIf it is, type line {last}, to check the backup against it."
}

pub fn finish(folder: Path, last: Int, has_notebook: Bool) {
  claim before Console.print(_) { disk.finish_rebuild returned _ }

  restored = disk.finish_rebuild(folder, rebuild => {
    rebuild.finish(last, has_notebook) else fail error.other(why_not_finished(rebuild, last))
  })

  Console.print("Restored. The storeroom has {backups.describe(restored)}.")
  if restored.movements.is_empty() {
    Console.print("Record again whatever moved after that.")
  } else {
    Console.print(
      "It also has the backup's later movements: see `status`, and record any others again."
    )
  }

  if restored.count_waiting() > 0 {
    Console.print("The backup has lines that were never confirmed. `close` shows them.")
  }

  // Their numbers will be given to new lines.
  Console.print("If the notebook has any lines after {restored.lines.size}, cross them out.")
  Console.print("Cross out any spare line that covers them, too.")
}

fn why_not_finished(rebuild: Rebuild, last: Int) -> LogLine {
  reached = rebuild.storeroom.last_confirmed()
  if rebuild.last_typed < last < reached {
    return "The backup goes on to line {reached}. Type line {last} into `replay`, to check the backup against it."
  }

  if last < reached {
    return "The notebook should go on to line {reached}, at least."
  }

  if last == reached {
    return "Type line {last} into `replay`, to check the backup against it. If it's lost, add --without-notebook."
  }

  missing = rebuild.number_to_ask_for()
  "Line {missing} is missing. Use `replay`, or give up all after {reached} by `finish {reached}`."
}
