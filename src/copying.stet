// The commands that get the day into the notebook.
import ./calendar
import ./disk

pub fn close(folder: Path) {
  today = calendar.today()

  // This saves even if nothing has moved. An earlier run may have been killed before its lines were
  // safe from a power cut, and they mustn't be copied until they are.
  to_copy = disk.change(folder, (edit room) => room.close(today)).lines_to_copy()
  if to_copy.is_empty() {
    return Console.print("Nothing to copy. The notebook is up to date.")
  }

  Console.print("Copy this into the notebook, then type it back with `confirm`:\n")
  for line in to_copy { Console.print("{line}") }
}
