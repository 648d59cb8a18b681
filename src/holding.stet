// What a restore does about lost lines. Those after one can't be checked yet, so they're held.
part of rebuild

// A line that the restore hasn't reached.
pub type Slot = lost | held(List<Symbol>)

pub type Event =
  | checked(LineNumber, Progress, closed_on: Date)
  | marked_lost(LineNumber)
  | held(Input)
  | rebuilt(Line)
  | failed(Fault, Typed)  // A held line's turn came, and it's no longer held.

// Takes what she typed, and then every line whose turn that brings.
pub fn Rebuild.replay(edit self, input: Input) -> List<Event> {
  var events: List<Event> = [@enter(input)]
  while @next_in_turn() is some(line) {
    if @is_lost(line.number) { events.push(:rebuilt(line)) }
    events.push(@check_in_turn(line))
  }

  events
}

pub fn Rebuild.enter(edit self, input: Input) -> Event {
  match input {
    :ordinary(typed) => {
      if typed.number <= @next_number() { return @check(typed) }
      if @would_skip(typed.number) { fail Fault.skips_ahead }
      line = typed.line() else fail Fault.unreadable
      if not line.has_possible_size() { fail Fault.wrong_size }
      @ahead[line.number] = :held(line.symbols)
      :held(input)
    }
    :lost(typed) => {
      if typed.number < @next_number() {
        return :checked(typed.number, :already_known, @storeroom.closing.date)
      }

      if @would_skip(typed.number) { fail Fault.skips_ahead }
      @ahead[typed.number] = :lost
      :marked_lost(typed.number)
    }
    :spare(typed) => {
      readable = typed.marks.filter_map(mark => mark)
      if readable.size != typed.marks.size { fail Fault.unreadable }
      if readable.size != spare_size { fail Fault.wrong_size }
      @spares[typed.label] = Spare { label: typed.label, symbols: readable }
      :held(input)
    }
  }
}

// The first line that isn't accepted, held or lost.
pub fn Rebuild.first_missing(self) -> LineNumber {
  var number = @next_number()
  while @ahead.has(number) { number += 1 }
  number
}

fn Rebuild.would_skip(self, number: LineNumber) -> Bool {
  number > @first_missing() and not @ahead.has(number)
}

fn Rebuild.check(edit self, typed: Typed) -> Event {
  progress = @accept(typed)
  :checked(typed.number, progress, @storeroom.closing.date)
}

// The next line, if she doesn't have to type it.
pub fn Rebuild.next_in_turn(self) -> Line? {
  number = @next_number()
  if not @is_lost(number) { return @line_in_hand(number) }

  // Sets can overlap, so one spare line may do what another can't.
  for spare in @usable_spares() {
    others = @lines_in_hand(spare.label)
    if spare.work_out(number, others, @storeroom.closing.chain) is some(line) { return line }
  }

  none
}

// The spare lines that cover the next line, if it's lost, and have all their other lines.
pub fn Rebuild.usable_spares(self) -> List<Spare> {
  lost = @next_number()
  if not @is_lost(lost) { return [] }

  // A mistyped label could cover more lines than can be listed, so its last is looked at first.
  @spares.values().filter(
    spare => spare.label.covers(lost)
      and @ahead.has(spare.label.last)
      and spare.label.numbers().all(number => number == lost or @line_in_hand(number) is not none)
  )
}

fn Rebuild.lines_in_hand(self, label: Label) -> List<Line> {
  label.numbers().filter_map(number => @line_in_hand(number))
}

// Returns that line if it's accepted or held.
fn Rebuild.line_in_hand(self, number: LineNumber) -> Line? {
  if number <= @storeroom.lines.size { return @storeroom.lines[number - 1] }
  if number < @next_number() { return @unfinished[number - @storeroom.lines.size - 1] }
  :held(symbols) = try @ahead.get(number) else return none
  Line { number, symbols }
}

pub fn Rebuild.is_lost(self, number: LineNumber) -> Bool { @ahead.get(number) is some(:lost) }

pub fn Rebuild.check_in_turn(edit self, line: Line) -> Event {
  @ahead.swap_remove(line.number)
  typed = line.as_typed()
  @check(typed) catch Fault(fault) { :failed(fault, typed) }
}

pub fn Rebuild.lost_lines(self) -> List<LineNumber> {
  @ahead.filter((_, slot) => slot is :lost).keys().sorted()
}
