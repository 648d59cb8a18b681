// The commands that begin a restore, show how far it has got and end it. The notebook's lines are
// taken in replaying.stet.
import error
import system
import ./advice
import ./backups
import ./disk
import ./lines { LineNumber }
import ./rebuild { CannotFinish, Rebuild, Waivers }
import ./storeroom { Storeroom }

pub fn begin(folder: Path, backup: Path?, up_to: Int?, may_replace: Bool) {
  whole = if backup is some(file) { disk.read_backup(file) } else { Storeroom.new() }
  rebuild = Rebuild(if up_to is some(last) { whole.up_to(last) } else { whole })
  if disk.begin_rebuild(folder, rebuild, may_replace) is some(name) {
    Console.print("The old working file is kept in its folder, as {name}.")
  }

  if backup is not none {
    part = if up_to is none { "backup" } else { "part of the backup that's used" }
    Console.print("The {part} has {backups.describe(rebuild.storeroom)}.")
  }

  Console.print(advice.next_steps(rebuild))
}

pub fn show_status(rebuild: Rebuild) {
  Console.print("A restore is under way.")
  lost = rebuild.lost_lines()
  if not lost.is_empty() { Console.print("Lost lines: {listed(lost)}") }
  for label, _ in rebuild.spares {
    covered = lost.filter(number => label.covers(number))
    if covered.size >= 2 {
      Console.print(
        "Spare line {label} can't help, as it covers two or more lost lines: {listed(covered)}"
      )
    }
  }

  Console.print(advice.next_steps(rebuild))
}

fn listed(numbers: [LineNumber]) -> Text { numbers.map(number => "{number}").join(", ") }

pub fn finish(folder: Path, last: Int, waivers: Waivers) {
  claim before Console.print(_) { disk.finish_rebuild returned _ }

  restored = disk.finish_rebuild(folder, rebuild => {
    rebuild.finish(last, waivers) catch CannotFinish(refusal) {
      reasons = refusal.obstacles.map(obstacle => advice.how_to_get_past(obstacle, last, rebuild))
      fail error.other(system.unquoted_line(reasons.join(" ")))
    }
  })

  Console.print("Restored. The storeroom has {backups.describe(restored)}.")
  if restored.movements.is_empty() {
    Console.print("Record again whatever moved after that.")
  } else {
    Console.print(
      "It also has the backup's later movements: see `status`, and record any others again."
    )
  }

  if restored.count_waiting() > 0 {
    Console.print("The backup has lines that were never confirmed. `close` shows them.")
  }

  // Their numbers will be given to new lines.
  Console.print("If the notebook has any lines after {restored.lines.size}, cross them out.")
  Console.print("Cross out any spare line that covers them, too.")
}
