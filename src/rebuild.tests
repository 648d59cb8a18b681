import time { Date }
import ./stock { Action, Movement, Name }

const day = Date.of(2027, 1, 9) else panic("that's a date")

fn typed(line: Line) -> Typed { lines.parse("{line}") else panic("a line has its number") }

fn Storeroom.move(edit self, name: Name, action: Action) { @record(Movement { name, action }) }

// Lines 1 to 3 are Monday's entry, and line 4 is Tuesday's.
fn two_days(oil: Name = "palm oil", rice_on_monday: stock.Amount = 20) -> Storeroom {
  var room = Storeroom.new()
  for name in ["rice 50kg", oil, "tomato paste"] { room.move(name, :listed) }
  room.move("rice 50kg", :came_in(rice_on_monday))
  room.close(day)
  room.move("rice 50kg", :went_out(3))
  room.close(day)
  expect room.lines.size == 4
  room
}

fn rebuilt_from(notebook: [Line]) -> Rebuild {
  var rebuild = Rebuild(Storeroom.new())
  for line in notebook { _ = rebuild.accept(typed(line)) }
  rebuild
}

test "the stock changes only at the end of each entry" {
  var rebuild = Rebuild(Storeroom.new())
  steps = two_days().lines
    .map(line => (rebuild.accept(typed(line)), rebuild.storeroom.stock.quantity("rice 50kg")))
  expect steps
    == [(:entry_goes_on, none), (:entry_goes_on, none), (:entry_applied, 20), (:entry_applied, 17)]
}

test "a missing line is flagged, and a repeated one isn't counted twice" {
  notebook = two_days().lines
  (done, offered) = (each(0..=4), each(0..4))
  before = rebuilt_from(notebook[..done])
  var rebuild = copy before
  if offered > done {
    expect rebuild.accept(typed(notebook[offered])) fails :skips_ahead
  }

  if offered < done {
    expect rebuild.accept(typed(notebook[offered])) == :already_known
  }

  expect rebuild == before
}

test "renumbering a line doesn't hide that one is missing or repeated" {
  notebook = two_days().lines
  (done, offered) = (each(0..=4), each(0..4))
  if offered == done { return }
  var rebuild = rebuilt_from(notebook[..done])
  expect rebuild.accept(typed(Line { ..notebook[offered], number: done + 1 })) fails :fails_check
}

test "another notebook's lines don't mix with hers" {
  (hers, other) = (two_days().lines, two_days("bran oil", 21).lines)
  var rebuild = rebuilt_from(hers[..3])
  expect rebuild.accept(typed(other[3])) fails :fails_check
  expect rebuild.accept(typed(other[2])) fails :differs_from(_)

  // Both notebooks start blank, so in the first entry it takes the seal to tell them apart.
  rebuild = rebuilt_from(hers[..2])
  expect rebuild.accept(typed(other[2])) == :entry_dropped
  expect rebuild == rebuilt_from([])

  rebuild = rebuilt_from(hers[..2])
  expect hers[1] != other[1] and rebuild.accept(typed(other[1])) == :entry_dropped
}

test "it only finishes at the end of the last whole entry" {
  notebook = two_days().lines
  (done, end) = each((0, 0), (2, 0), (3, 3), (4, 4))
  last = each(0..6)
  rebuild = rebuilt_from(notebook[..done])
  if last == end {
    expect rebuild.finish(last) == rebuild.storeroom
  } else {
    expect rebuild.finish(last) fails CannotFinish { .. }
  }
}

test "a backup's movements aren't kept once they've been canceled out" {
  var room = two_days()
  room.move("palm oil", :came_in(5))
  var rebuild = Rebuild(room)
  room.move("palm oil", :went_out(5))
  room.close(day)

  expect rebuild.accept(typed(room.lines[4])) == :entry_applied
  expect rebuild.storeroom.stock.quantity("palm oil") == 0
}

test "a backup's movement isn't kept once it's been taken back, and the day is closed" {
  var room = two_days()
  (name, action) = each(("palm oil", Action.came_in(5)), ("ryce", :listed))
  room.move(Name(name), action)
  var rebuild = Rebuild(room)
  _ = room.undo()
  room.close(day)

  expect room.lines.size == 5 and rebuild.accept(typed(room.lines[4])) == :entry_applied
  expect rebuild.storeroom.stock == two_days().stock
}

test "a backup is cut back to the end of an entry, and keeps the lines that wait" {
  var room = two_days()
  room.confirm(typed(room.lines[1]))
  room.move("rice 50kg", :came_in(5))

  (last, kept, rice) = each((0, 0, none), (2, 0, none), (3, 3, some(20)), (4, 4, 17), (9, 4, 17))
  earlier = room.up_to(last)
  expect earlier.lines == room.lines[..kept] and earlier.stock.quantity("rice 50kg") == rice
  expect earlier.waiting == room.waiting.filter(number => number <= kept)
}

table Good | label: Name {
  rice     | "rice 50kg"
  beans    | "ẹ̀wà"
  oil      | "palm oil"
}

type Step = trade(Good, Action) | undo | close | copy_a_line | back_up

// The model is a plain tally, which knows nothing of entries or lines.
fn tally_up(edit tally: Map<Name, Int>, name: Name, action: Action) {
  match action {
    :listed => tally[name] = 0
    :came_in(amount) => tally[name] += amount
    :went_out(amount) => tally[name] -= amount
    :counted(quantity) => tally[name] = quantity
  }
}

fn is_tally_of(room: Storeroom, tally: Map<Name, Int>) -> Bool {
  room.stock.items.map(item => (item.name, Int(item.quantity)))
    == tally.map((name, quantity) => (name, quantity))
}

test "every backup, with the lines that follow it, gives back every quantity" (steps: List<Step>) {
  var room = Storeroom.new(), tally = Map<Name, Int>(), notebook = List<Line>()
  var backups: List<Storeroom> = [room], earlier_tallies = List<Map<Name, Int>>()
  opening: List<Step> = [:trade(:rice, :listed), :trade(:rice, :counted(50))]
  for step in opening + steps + [:close] {
    match step {
      :trade(good, action) => {
        room.move(good.label, action) catch _ { continue }
        earlier_tallies.push(tally)
        tally_up(edit tally, good.label, action)
      }
      :undo => {
        expect (room.undo() is none) == earlier_tallies.is_empty()
        tally = earlier_tallies.pop() else continue
        expect is_tally_of(room, tally)
      }
      :close => {
        room.close(day)
        earlier_tallies.clear()
      }
      :copy_a_line => if room.lines_to_copy().first() is some(line) {
        notebook.push(line)
        room.confirm(typed(notebook[notebook.size - 1]))
      }
      :back_up => backups.push(room)
    }
  }

  notebook.extend(room.lines_to_copy())
  for backup in backups {
    var rebuild = Rebuild(backup)
    first = min(rebuild.next_to_ask_for(), notebook.size)  // The last line is always typed.
    for line in notebook[first - 1..] { _ = rebuild.accept(typed(line)) }

    restored = rebuild.finish(notebook.size)
    expect is_tally_of(restored, tally)
    expect restored.closing == room.closing and restored.waiting.is_empty()
    expect not restored.needs_entry()
  }
}

type SetSize = Int where 1 <= it <= 5
data TradingDay { new_item: Good?, delivered: stock.Amount, ends_week: Bool }
type Season = List<TradingDay> where it.size <= 8

fn Rebuild.type_text(edit self, text: Str) { _ = @replay(inputs.parse(text)) }

test "with sets of N, any N neighbouring lines can be lost, whichever backup is used" (
  season: Season,
  size: SetSize,
) {
  var room = two_days(), backups: List<Storeroom> = [Storeroom.new(), room]
  for at, today in season {
    if today.new_item is some(good) { room.move("{good.label} {at}", :listed) }
    room.move("palm oil", :counted(today.delivered))
    if today.ends_week { _ = room.add_spares(size) }
    backups.push(room)
    room.close(day)
  }

  _ = room.add_spares(size)
  last = room.lines.size
  for backup in backups.filter(backup => backup.lines.size < last) {
    for first_lost in 1..=last {
      var rebuild = Rebuild(backup)
      for line in room.lines {
        is_lost = first_lost <= line.number < first_lost + size
        rebuild.type_text(if is_lost { "{line.number}: lost" } else { "{line}" })
      }

      for spare in room.spares_to_copy() { rebuild.type_text("{spare}") }
      restored = rebuild.finish(last)
      expect restored.stock == room.stock and restored.lines == room.lines
    }
  }
}
