// What a restore does about lost lines. Those after one can't be checked yet, so they're held.
part of rebuild

// A line that the restore hasn't reached.
pub type Slot = lost | held(List<Symbol>)

pub type Event =
  | checked(LineNumber, Progress, closed_on: Date)
  | marked_lost(LineNumber)
  | held(Input)
  | rebuilt(Line)
  | failed(Fault, Typed)  // A held line's turn came, and it's no longer held.

// Takes what she typed, and then every line whose turn that brings.
pub fn Rebuild.replay(edit self, input: Input) -> List<Event> {
  claim if fails { identical(self, old self) }

  // The stock only changes by whole entries that pass every check, whatever was held or rebuilt.
  claim if (old self).is_within_entry() {
    @is_within_entry() and @has_caught_up_from(old @storeroom)
  }

  var events: List<Event> = [@enter(input)]
  while @next_in_turn() is some(line) {
    invariant if (old self).is_within_entry() {
      @is_within_entry() and @has_caught_up_from(old @storeroom)
    }

    spec before = @storeroom
    if @is_lost(line.number) { events.push(:rebuilt(line)) }
    events.push(@check_in_turn(line))
    prove if (old self).is_within_entry() { @storeroom.follows(old @storeroom) } by {
      storeroom.backups_stay_good(old @storeroom, before, @storeroom)
    }
  }

  events
}

// The unfinished entry needs more lines, as it does in any restore that this program began.
pub spec fn Rebuild.is_within_entry(self) -> Bool {
  @unfinished.is_empty()
    or (entries.line_count(@unfinished[0]) is some(count) and @unfinished.size < count)
}

pub spec fn Rebuild.has_caught_up_from(self, before: Storeroom) -> Bool {
  @storeroom.follows(before)
    and @storeroom.stock
      == if @storeroom.lines.size == before.lines.size {
        before.stock
      } else {
        @storeroom.closing.stock
      }
}

pub fn Rebuild.enter(edit self, input: Input) -> Event {
  claim if fails { identical(self, old self) }

  // A line that skips one is flagged.
  claim if input is :ordinary(typed) | :lost(typed) and (old self).would_skip(typed.number) {
    fails
  }

  // What's called lost or held is kept, and that's all that changes.
  claim if succeeds and result is :marked_lost(_) | :held(_) {
    @storeroom == old @storeroom
      and @unfinished == old @unfinished
      and @last_typed == old @last_typed
      and match input {
        :ordinary(typed) =>
          typed.line() is some(line) and @ahead.get(line.number) == :held(line.symbols)
        :lost(typed) => @is_lost(typed.number)
        :spare(typed) => @spares.get(typed.label) is some(spare)
          and spare.symbols == typed.marks.filter_map(mark => mark)
      }
  }

  // No other line stops being lost or held.
  claim every number: LineNumber {
    (input is :ordinary(typed) | :lost(typed) and typed.number == number)
      or @ahead.get(number) == (old @ahead).get(number)
  }

  claim every label: Label {
    (input is :spare(typed) and typed.label == label)
      or @spares.get(label) == (old @spares).get(label)
  }

  match input {
    :ordinary(typed) => {
      if typed.number <= @next_to_accept() { return @check(typed) }
      if @would_skip(typed.number) { fail Fault.skips_ahead }
      line = typed.line() else fail Fault.unreadable
      if not line.has_possible_size() { fail Fault.wrong_size }
      @ahead[line.number] = :held(line.symbols)
      :held(input)
    }
    :lost(typed) => {
      if typed.number < @next_to_accept() {
        return :checked(typed.number, :already_known, @storeroom.closing.date)
      }

      if @would_skip(typed.number) { fail Fault.skips_ahead }
      @ahead[typed.number] = :lost
      :marked_lost(typed.number)
    }
    :spare(typed) => {
      readable = lines.symbols_of(typed.marks) else fail Fault.unreadable
      if readable.size != spare_size { fail Fault.wrong_size }
      @spares[typed.label] = Spare { label: typed.label, symbols: readable }
      :held(input)
    }
  }
}

// A spare line that she has typed covers this line, but it isn't accepted, held or marked lost.
pub spec fn Rebuild.is_overlooked(self, number: Int) -> Bool {
  number > @known_lines().size
    and not @ahead.has(number)
    and any label, _ in @spares { label.covers(number) }
}

pub fn Rebuild.last_overlooked(self) -> LineNumber? {
  claim if result is some(last) { @is_overlooked(last) }
  claim every number: LineNumber {
    if @is_overlooked(number) { result is some(last) and number <= last }
  }

  @spares.keys().filter_map(label => @last_overlooked_in(label)).max()
}

// A mistyped label could cover more lines than can be listed, so this works back from its last.
fn Rebuild.last_overlooked_in(self, label: Label) -> LineNumber? {
  claim if result is some(last) {
    label.covers(last) and last >= @next_to_accept() and not @ahead.has(last)
  }

  claim every number: LineNumber {
    if label.covers(number) and number >= @next_to_accept() and not @ahead.has(number) {
      result is some(last) and number <= last
    }
  }

  var last = label.last
  while @ahead.has(last) {
    invariant every later: LineNumber {
      if later > last and label.covers(later) { @ahead.has(later) }
    }

    if last == label.first { return none }
    last -= label.step
  }

  if last >= @next_to_accept() { last } else { none }
}

fn Rebuild.would_skip(self, number: LineNumber) -> Bool {
  number > @next_to_account_for() and not @ahead.has(number)
}

fn Rebuild.check(edit self, typed: Typed) -> Event {
  progress = @accept(typed)
  :checked(typed.number, progress, @storeroom.closing.date)
}

// The next line, if she doesn't have to type it.
pub fn Rebuild.next_in_turn(self) -> Line? {
  claim if result is some(line) {
    line.number == @next_to_accept()
      and (@ahead.get(line.number) == :held(line.symbols)
        or (@is_lost(line.number) and line.passes(@storeroom.closing.chain)))
  }

  number = @next_to_accept()
  if not @is_lost(number) { return @line_in_hand(number) }

  // Sets can overlap, so one spare line may do what another can't.
  for spare in @usable_spares() {
    others = @lines_in_hand(spare.label)
    if spare.work_out(number, others, @storeroom.closing.chain) is some(line) { return line }
  }

  none
}

// The spare lines that cover the next line, if it's lost, and have all their other lines.
pub fn Rebuild.usable_spares(self) -> List<Spare> {
  lost = @next_to_accept()
  if not @is_lost(lost) { return [] }

  // A mistyped label could cover more lines than can be listed, so its last is looked at first.
  @spares.values().filter(
    spare => spare.label.covers(lost)
      and @ahead.has(spare.label.last)
      and spare.label.numbers().all(number => number == lost or @line_in_hand(number) is not none)
  )
}

fn Rebuild.lines_in_hand(self, label: Label) -> List<Line> {
  label.numbers().filter_map(number => @line_in_hand(number))
}

// Returns that line if it's accepted or held.
fn Rebuild.line_in_hand(self, number: LineNumber) -> Line? {
  if number <= @storeroom.lines.size { return @storeroom.lines[number - 1] }
  if number < @next_to_accept() { return @unfinished[number - @storeroom.lines.size - 1] }
  :held(symbols) = try @ahead.get(number) else return none
  Line { number, symbols }
}

pub fn Rebuild.is_lost(self, number: LineNumber) -> Bool { @ahead.get(number) is some(:lost) }

pub fn Rebuild.check_in_turn(edit self, line: Line) -> Event {
  @ahead.swap_remove(line.number)
  typed = line.as_typed()
  @check(typed) catch Fault(fault) { :failed(fault, typed) }
}

pub fn Rebuild.lost_lines(self) -> List<LineNumber> {
  @ahead.filter((_, slot) => slot is :lost).keys().sorted()
}
