// All that the recorder knows about one storeroom.
import bytes { Bytes }
import time { Date }
import ./changes
import ./entries { Closing }
import ./lines { Line, LineNumber, Typed }
import ./spares { Label, Spare, SpareSet, Step, TypedSpare }
import ./stock { Movement, Stock }
import ./symbols { Symbol }

pub type Storeroom {
  pub readonly stock: Stock,
  pub readonly lines: List<Line>,  // every line so far
  pub readonly waiting: List<LineNumber>,  // the lines that haven't been typed back
  pub readonly closing: Closing,  // what all those lines add up to
  pub readonly movements: List<Movement>,  // what has happened since
  pub readonly sets: List<SpareSet> = [],  // the spare lines so far, oldest first
  pub readonly waiting_spares: List<Label> = [],  // those that haven't been typed back
  pub readonly has_undone: Bool = false,  // whether a movement was taken back since the closing
}
  claim every at, line in @lines { line.number == at + 1 }
  claim every number in @waiting { number <= @lines.size }
  claim every set in @sets { set.last <= @lines.size }
  claim every label in @waiting_spares { label.last <= @lines.size }
  claim changes.can_follow(@closing.stock, @stock)

  // The stock never differs from the lines without a movement to bring on the next entry.
  claim if @movements.is_empty() { @stock == @closing.stock }

  // A line that has been shown never changes, and nor does a spare line that's made from it.
  claim every method {
    @lines.starts_with(old @lines) and @sets.starts_with(old @sets)
  }

  // A line waits to be copied until it has been confirmed.
  claim every method except [confirm] {
    every number in old @waiting { @waiting.has(number) }
  }

  claim every method except [confirm_spare] { @waiting_spares.starts_with(old @waiting_spares) }

  // So does any change, even one that's taken back, until it has been put into a line.
  claim every method { @accounts_for(old self) }

  // Whatever she does, the storeroom follows from what it was. `catch_up` is only for a restore.
  claim every method except [catch_up] { @follows(old self) }

  // This isn't claimed of the value, since it would then be worked out whenever a file is read.
  claim every method {
    if (old self).adds_up() { @adds_up() }
  }

pub Storeroom is Bytes

// Whether the stock is just what the movements make of the last closing's.
pub spec fn Storeroom.adds_up(self) -> Bool {
  stock.items_after(@closing.stock.items, @movements) == @stock.items
}

// Whether this has all of the backup's lines, and those after them lead from the backup's last
// closing to this one's.
pub spec fn Storeroom.follows(self, backup: Storeroom) -> Bool {
  backup.lines.is_prefix_of(@lines)
    and backup.closing.after(@lines[backup.lines.size..]) == @closing
}

// Whether whatever the backup had since its closing has led to a later line, or still will.
pub spec fn Storeroom.accounts_for(self, backup: Storeroom) -> Bool {
  @lines.size > backup.lines.size or @needs_entry() or not backup.needs_entry()
}

// So a storeroom follows every backup of it, however old, and accounts for it.
pub proof fn backups_stay_good(backup: Storeroom, later: Storeroom, latest: Storeroom) {
  require later.follows(backup) and latest.follows(later)
  claim latest.follows(backup)
  claim if later.accounts_for(backup) and latest.accounts_for(later) { latest.accounts_for(backup) }

  entries.reading_carries_on(
    backup.closing,
    later.lines[backup.lines.size..],
    latest.lines[later.lines.size..],
  )
}

pub fn Storeroom.new() -> Storeroom {
  claim result.adds_up()

  closing = Closing.of_blank_notebook()
  Storeroom { stock: closing.stock, lines: [], waiting: [], closing, movements: [] }
}

pub fn Storeroom.record(edit self, movement: Movement) {
  claim succeeds == stock.is_possible(movement, old @stock)
  claim if fails { self == old self }
  claim if succeeds {
    stock.is_result_of(movement, old @stock, @stock) and @movements == old @movements + [movement]
  }

  claim self == Storeroom { ..old self, stock: @stock, movements: @movements }

  @stock.apply(movement)
  @movements.push(movement)
}

// Takes back the last movement and returns it, or none if there's been none since the closing.
pub fn Storeroom.undo(edit self) -> Movement? {
  claim result == (old @movements).last()
  claim if result is some(undone) {
    old @movements == @movements + [undone]
      and @adds_up()
      and self == Storeroom { ..old self, stock: @stock, movements: @movements, has_undone: true }
  } else {
    self == old self
  }

  undone = try @movements.pop()
  @has_undone = true

  // A count doesn't say what it replaced, so the stock is worked out again from the closing.
  @stock = @closing.stock
  for at, movement in @movements {
    invariant stock.items_after(@closing.stock.items, @movements[..at]) == @stock.items
    invariant changes.can_follow(@closing.stock, @stock)

    proof stock.earlier_ones_are_possible(@closing.stock.items, old @movements, at + 1)
    prove (old @movements)[..at + 1] == @movements[..at] + [movement]
    @stock.apply(movement) catch _ { panic("a movement that was recorded can be made again") }
  }

  undone
}

// Movements that cancel out, or were taken back, still get an entry. A backup may have been made in
// between, and only a later entry can tell a restore that its stock isn't the last word.
pub fn Storeroom.needs_entry(self) -> Bool { not @movements.is_empty() or @has_undone }

pub fn Storeroom.close(edit self, today: Date) {
  claim @stock == old @stock and @closing.stock == @stock
  claim @movements.is_empty() and not @has_undone
  claim every number in (old @lines).size + 1..=@lines.size { @waiting.has(number) }
  claim every number in @waiting { number > (old @lines).size or (old @waiting).has(number) }
  claim if (old @movements).is_empty() and not old @has_undone {
    self == old self
  } else {
    (old @closing).read_entry(@lines[(old @lines).size..]) == @closing and @closing.date == today
  }

  // The day can always be closed, and the check below never fails.
  claim never panics

  if not @needs_entry() { return }
  entry = @closing.write_entry(@lines.size + 1, @stock, today)

  // The lines are read just as a restore would read them, before anyone is asked to copy them.
  read = @closing.read_entry(entry)
  prove read is some(found) and found.stock == @stock
  next = read else panic("a new entry can be read")
  if next.stock != @stock { panic("a new entry gives back the stock") }

  @closing = next
  @movements.clear()
  @has_undone = false
  @waiting.extend(entry.map(line => line.number))

  // Saying where each new number is keeps the proof short.
  prove every number in @lines.size + 1..=@lines.size + entry.size {
    @waiting[(old @waiting).size + number - @lines.size - 1] == number
  }

  @lines.extend(entry)
}

// The next paper entry: all that has been closed, and isn't known to be in the notebook.
pub fn Storeroom.lines_to_copy(self) -> List<Line> {
  claim every line in @lines { result.has(line) == @waiting.has(line.number) }
  claim result.size == @waiting.size and every line in result { @lines.has(line) }

  @waiting.map(number => @lines[number - 1])
}

pub fn Storeroom.lines_with_no_spare(self) -> Int { @lines.size - (@sets.last()?.last else 0) }

// Makes a set for the lines that no set covers yet, or returns false if there are none.
pub fn Storeroom.add_spares(edit self, step: Step) -> Bool {
  spec covered = (old @sets).last()?.last else 0
  claim result == (covered < @lines.size)
  claim self == Storeroom { ..old self, sets: @sets, waiting_spares: @waiting_spares }
  claim if result {
    set = SpareSet { first: covered + 1, last: @lines.size, step }
    @sets == old @sets + [set] and @waiting_spares == old @waiting_spares + set.labels()
  } else {
    self == old self
  }

  uncovered = @lines_with_no_spare()
  if uncovered == 0 { return false }

  set = SpareSet { first: @lines.size - uncovered + 1, last: @lines.size, step }
  @waiting_spares.extend(set.labels())
  @sets.push(set)
  true
}

pub fn Storeroom.spares_to_copy(self) -> List<Spare> {
  claim result.size == @waiting_spares.size
  claim every at, label in @waiting_spares { result[at] == Spare.of(label, @lines) }

  @waiting_spares.map(label => Spare.of(label, @lines))
}

pub fn Storeroom.count_waiting(self) -> Int { @waiting.size + @waiting_spares.size }

// Why a line of either kind isn't confirmed.
pub type Mismatch = no_such_line | differs_from(right: List<Symbol>)

spec fn is_exact(typed: Typed, line: Line) -> Bool {
  typed.marks.size == line.symbols.size
    and every at, symbol in line.symbols { typed.marks[at] == symbol }
}

pub fn Storeroom.confirm(edit self, typed: Typed) {
  // It takes every character of the line, and nothing else, to confirm it.
  claim succeeds == (typed.number <= @lines.size and is_exact(typed, @lines[typed.number - 1]))
  claim if fails { self == old self }

  // That ends the wait for this line alone.
  claim if succeeds {
    @waiting == (old @waiting).filter(number => number != typed.number)
  }

  claim self == Storeroom { ..old self, waiting: @waiting }

  line = @lines.get(typed.number - 1) else fail Mismatch.no_such_line
  if typed.marks != line.symbols.map(symbol => some(symbol)) {
    fail Mismatch.differs_from(line.symbols)
  }

  @waiting.retain(number => number != typed.number)
}

pub fn Storeroom.confirm_spare(edit self, typed: TypedSpare) {
  // It takes every character of one of her spare lines, and ends the wait for that one alone.
  claim succeeds
    == (@sets.any(set => set.labels().has(typed.label))
      and typed.marks == Spare.of(typed.label, @lines).symbols.map(symbol => some(symbol)))
  claim if fails { self == old self }
  claim if succeeds {
    @waiting_spares == (old @waiting_spares).filter(label => label != typed.label)
  }

  claim self == Storeroom { ..old self, waiting_spares: @waiting_spares }

  if not @sets.any(set => set.labels().has(typed.label)) { fail Mismatch.no_such_line }
  spare = Spare.of(typed.label, @lines)
  if typed.marks != spare.symbols.map(symbol => some(symbol)) {
    fail Mismatch.differs_from(spare.symbols)
  }

  @waiting_spares.retain(label => label != typed.label)
}

// The last line that's known to be in the notebook, or 0 if there is none.
pub fn Storeroom.last_confirmed(self) -> Int {
  claim 0 <= result <= @lines.size and not @waiting.any(number => number == result)
  claim every later in result + 1..=@lines.size { @waiting.has(later) }

  var last = @lines.size
  while last > 0 and @waiting.has(last) { last -= 1 }
  last
}

// Adds the notebook's next entry to a storeroom that came from a backup, or returns false if it
// isn't one. The entry covers any movements that the backup has, so they mustn't be counted as
// well.
pub fn Storeroom.catch_up(edit self, entry: [Line]) -> Bool {
  proved require every at, line in entry { line.number == @lines.size + 1 + at }
  claim result == ((old @closing).read_entry(entry) is not none)
  claim if result {
    (old @closing).read_entry(entry) == @closing
      and @stock == @closing.stock
      and @lines == old @lines + entry
      and not @needs_entry()
      and @waiting == old @waiting
  } else {
    self == old self
  }

  claim if result and entry.first() is some(first) and entries.line_count(first) == entry.size {
    @follows(old self)
  }

  @closing = @closing.read_entry(entry) else return false
  @stock = @closing.stock
  @movements.clear()
  @has_undone = false
  @lines.extend(entry)
  true
}

// Returns the storeroom as it was at the last closing that ends by line `last`. That makes a backup
// good again after its later lines were given up, and their numbers were used for others.
pub fn Storeroom.up_to(self, last: Int) -> Storeroom {
  require last >= 0
  claim result.lines.is_prefix_of(@lines.first_items(last)) and result.follows(Storeroom.new())
  claim not result.needs_entry()
  claim result.waiting == @waiting.filter(number => number <= result.lines.size)
  claim result.sets == @sets.filter(set => set.last <= result.lines.size)

  // No entry that ends by that line is left out.
  claim if @lines.get(result.lines.size) is some(next) {
    entries.line_count(next) is some(count) and result.lines.size + count > last
  }

  var earlier = Storeroom.new()
  while earlier.lines.size < @lines.size {
    // It's read from a blank notebook, just as a restore with no backup would read it.
    invariant earlier.follows(Storeroom.new()) and not earlier.needs_entry()

    rest = @lines[earlier.lines.size..]
    count = entries.line_count(rest[0]) else panic("a storeroom's lines are whole entries")
    if count > last - earlier.lines.size { break }
    spec before = earlier
    if not earlier.catch_up(rest[..count]) { panic("a storeroom's entries are sound") }
    proof backups_stay_good(Storeroom.new(), before, earlier)
  }

  earlier.waiting = @waiting.filter(number => number <= earlier.lines.size)
  kept = @sets.filter(set => set.last <= earlier.lines.size)
  covered = kept.last()?.last else 0
  earlier.sets = kept
  earlier.waiting_spares = @waiting_spares.filter(label => label.last <= covered)
  earlier
}

// So it's a good backup of any storeroom whose lines begin in the same way.
pub proof fn shared_lines_are_enough(earlier: Storeroom, other: Storeroom) {
  require earlier.follows(Storeroom.new()) and other.follows(Storeroom.new())
  require earlier.lines.is_prefix_of(other.lines)
  claim other.follows(earlier)

  entries.reading_carries_on(
    Storeroom.new().closing,
    earlier.lines,
    other.lines[earlier.lines.size..],
  )
}
