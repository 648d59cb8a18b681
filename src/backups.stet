// The commands that make and check backups.
import ./calendar
import ./disk
import ./storeroom { Storeroom }

pub fn make(folder: Path, destination: Path) {
  name = disk.back_up(folder, destination, calendar.today())
  Console.print("Saved {name}")
  if disk.is_same_disk(folder, destination) {
    Console.print(
      "Careful: that's on the same disk as the working files, and could be lost with them."
    )
  }
}

pub fn check(backup: Path) {
  Console.print("This backup is sound. It has {describe(disk.read_backup(backup))}.")
}

pub fn describe(storeroom: Storeroom) -> Text {
  items = storeroom.stock.items.size.with_noun("item", "items")
  if storeroom.lines.is_empty() { return "{items} and no lines" }
  "{items} and goes up to line {storeroom.lines.size}, closed on {storeroom.closing.date}"
}
