// What a restore does about lost lines. Those after one can't be checked yet, so they're held.
part of rebuild

// A line that the restore hasn't reached.
pub type Slot = lost | held(List<Symbol>)

pub type Event =
  | checked(LineNumber, Progress, closed_on: Date)
  | marked_lost(LineNumber)
  | held(Input)
  | failed(Fault, Typed)  // A held line's turn came, and it's no longer held.

// Takes what she typed, and then every line whose turn that brings.
pub fn Rebuild.replay(edit self, input: Input) -> List<Event> {
  var events: List<Event> = [@enter(input)]
  while @next_in_turn() is some(line) { events.push(@check_in_turn(line)) }

  events
}

pub fn Rebuild.enter(edit self, input: Input) -> Event {
  match input {
    :ordinary(typed) => {
      if typed.number <= @next_number() { return @check(typed) }
      if @would_skip(typed.number) { fail Fault.skips_ahead }
      line = typed.line() else fail Fault.unreadable
      if not line.has_possible_size() { fail Fault.wrong_size }
      @ahead[line.number] = :held(line.symbols)
      :held(input)
    }
    :lost(typed) => {
      if typed.number < @next_number() {
        return :checked(typed.number, :already_known, @storeroom.closing.date)
      }

      if @would_skip(typed.number) { fail Fault.skips_ahead }
      @ahead[typed.number] = :lost
      :marked_lost(typed.number)
    }
    :spare(typed) => {
      readable = typed.marks.filter_map(mark => mark)
      if readable.size != typed.marks.size { fail Fault.unreadable }
      if readable.size != spare_size { fail Fault.wrong_size }
      @spares[typed.label] = Spare { label: typed.label, symbols: readable }
      :held(input)
    }
  }
}

// The first line that isn't accepted, held or lost.
pub fn Rebuild.first_missing(self) -> LineNumber {
  var number = @next_number()
  while @ahead.has(number) { number += 1 }
  number
}

fn Rebuild.would_skip(self, number: LineNumber) -> Bool {
  number > @first_missing() and not @ahead.has(number)
}

fn Rebuild.check(edit self, typed: Typed) -> Event {
  progress = @accept(typed)
  :checked(typed.number, progress, @storeroom.closing.date)
}

// The next line, if she doesn't have to type it.
pub fn Rebuild.next_in_turn(self) -> Line? {
  :held(symbols) = try @ahead.get(@next_number()) else return none
  Line { number: @next_number(), symbols }
}

pub fn Rebuild.check_in_turn(edit self, line: Line) -> Event {
  @ahead.swap_remove(line.number)
  typed = line.as_typed()
  @check(typed) catch Fault(fault) { :failed(fault, typed) }
}

pub fn Rebuild.lost_lines(self) -> List<LineNumber> {
  @ahead.filter((_, slot) => slot is :lost).keys().sorted()
}
