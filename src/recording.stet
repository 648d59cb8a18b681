// The commands that are used through the day.
import error
import unicode
import ./disk
import ./names
import ./restoring
import ./stock { Action, Movement }
import ./storeroom { Storeroom }

pub fn start(folder: Path) {
  disk.start(folder)
  Console.print("Started an empty storeroom. List its items with `new`.")
}

pub fn record(folder: Path, words: [Text], action: Action) {
  // She's only told that it's saved once it is.
  claim before Console.print(_) { disk.change returned _ }

  storeroom = disk.change(folder, (edit room) => {
    name = names.name_for(room.stock, words.join(" "))
      else fail error.other("An item's name can't be blank, or have control characters.")
    room.record(Movement { name, action })
  })

  name = storeroom.movements.last()?.name else panic("the movement has just been recorded")
  quantity = storeroom.stock.quantity(name) else panic("an item that has just moved is listed")
  Console.print("Saved. {name}: {quantity}")
}

pub fn undo(folder: Path) {
  claim before Console.print(_) { disk.change returned _ }

  var undone: Movement? = none
  storeroom = disk.change(folder, (edit room) => {
    undone = room.undo()
    if undone is none {
      fail error.other("There is nothing to undo since the last closing.")
    }
  })

  movement = undone else panic("a movement has just been taken back")
  Console.print("Took back: {as_command(movement)}")
  match storeroom.stock.quantity(movement.name) {
    some(quantity) => Console.print("Saved. {movement.name}: {quantity}")
    none => Console.print("Saved. {movement.name} is no longer listed.")
  }
}

pub fn show_stock(folder: Path) {
  items = disk.load(folder).stock.items.sorted_by(item => item.name[..])
  if items.is_empty() { return Console.print("There are no items yet.") }

  rows: List<List<Text>> = items.map(item => [item.name, "{item.quantity}"])
  Console.print(unicode.format_table(rows, [:left, :right]).trim_end())
}

pub fn show_status(folder: Path) {
  match disk.load_lasting(folder) {
    :recording(storeroom) => show_what_is_not_on_paper(storeroom)
    :restoring(rebuild) => restoring.show_status(rebuild)
  }
}

fn show_what_is_not_on_paper(storeroom: Storeroom) {
  Console.print("Lines to copy and confirm: {storeroom.count_waiting()}")
  Console.print("Lines with no spare: {storeroom.lines_with_no_spare()}")
  Console.print("Movements since the last closing: {storeroom.movements.size}")
  for movement in storeroom.movements { Console.print("  {as_command(movement)}") }
}

fn as_command(movement: Movement) -> Text {
  match movement.action {
    :listed => "new {movement.name}"
    :came_in(amount) => "in {amount} {movement.name}"
    :went_out(amount) => "out {amount} {movement.name}"
    :counted(quantity) => "count {quantity} {movement.name}"
  }
}
