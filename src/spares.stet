// A spare line is the sum of some of the notebook's lines, so it can stand in for any one of them.
//
//     2-8/3: 0HQY 1V46 140E KY0J 80H9 WVK1
//
// Notebooks outlive this program's versions, so nothing about how one is written may change.
import bytes { Bytes }
import ./lines { Chain, Line, LineNumber, check_size, max_content_size }
import ./symbols { Symbol, base }

pub const spare_size = max_content_size + check_size

pub type Step = Int where 1 <= it <= 50

// Stands for line `first`, and every `step`th line after it, as far as line `last`.
pub data Label { first: LineNumber, last: LineNumber, step: Step }
  where first <= last and (last - first) % step == 0

pub Label is Bytes

pub Label is Shown {
  fn text(self) -> Text { "{@first}-{@last}/{@step}" }
}

pub fn Label.covers(self, number: Int) -> Bool {
  @first <= number <= @last and (number - @first) % @step == 0
}

pub fn Label.numbers(self) -> List<LineNumber> {
  claim every number in result { @covers(number) }
  claim every number in @first..=@last {
    if @covers(number) { result.get((number - @first) / @step) == number }
  }

  List.filled_by((@last - @first) / @step + 1, at => @first + at * @step)
}

// Of any `step` neighbouring lines, a spare line covers at most one.
pub proof fn neighbours_are_apart(label: Label, one: Int, other: Int) {
  require label.covers(one) and label.covers(other) and one < other
  claim other - one >= label.step
}

// The spare lines that were made together, for the run of lines from `first` to `last`.
pub data SpareSet { first: LineNumber, last: LineNumber, step: Step } where first <= last

pub fn SpareSet.labels(self) -> List<Label> {
  claim result.size == min(@step, @last - @first + 1)
  claim every at, label in result {
    label.first == @first + at and label.last <= @last and label.step == @step
  }

  // No line of the run is left without a spare line.
  claim every number in @first..=@last { result[(number - @first) % @step].covers(number) }

  List.filled_by(min(@step, @last - @first + 1), at => {
    first = @first + at
    Label { first, last: @last - (@last - first) % @step, step: @step }
  })
}

pub data Spare { label: Label, symbols: List<Symbol> } where symbols.size == spare_size

pub Spare is Bytes

pub Spare is Shown {
  fn text(self) -> Text { lines.written("{@label}", @symbols) }
}

// A short line is padded with 0.
fn symbol_at(line: Line, place: Int) -> Symbol { line.symbols.get(place) else 0 }

fn total_at(covered: [Line], place: Int) -> Int { covered.sum(line => Int(symbol_at(line, place))) }

pub spec fn Spare.is_sum_of(self, covered: [Line]) -> Bool {
  every place in 0..spare_size {
    @symbols[place]
      == covered.sum(line => if place < line.symbols.size { line.symbols[place] } else { 0 }) % base
  }
}

// `notebook` has every line from line 1.
pub fn Spare.of(label: Label, notebook: [Line]) -> Spare {
  require label.last <= notebook.size
  claim result.label == label
    and result.is_sum_of(label.numbers().map(number => notebook[number - 1]))

  covered = label.numbers().map(number => notebook[number - 1])
  Spare { label, symbols: List.filled_by(spare_size, place => total_at(covered, place) % base) }
}

// Returns the lost line, given the others that this covers, or none unless it passes its check.
pub fn Spare.work_out(self, lost: LineNumber, others: [Line], chain: Chain) -> Line? {
  unpadded(@less(others), lost, chain)
}

fn Spare.less(self, others: [Line]) -> List<Symbol> {
  List.filled_by(spare_size, place => (@symbols[place] - total_at(others, place)).floor_mod(base))
}

// Nothing says how long the line was, and it may itself end in 0000, so its check has to tell.
fn unpadded(padded: [Symbol], number: LineNumber, chain: Chain) -> Line? {
  claim if result is some(line) { line.number == number and line.passes(chain) }
  claim every size in 0..=padded.size {
    if ends_at(padded, size, number, chain) {
      result is some(line) and line.symbols.is_prefix_of(padded[..size])
    }
  }

  for size in 0..=padded.size {
    if ends_at(padded, size, number, chain) { return Line { number, symbols: padded[..size] } }
  }

  none
}

fn ends_at(padded: [Symbol], size: Int, number: LineNumber, chain: Chain) -> Bool {
  padded[size..].all(symbol => symbol == 0)
    and Line { number, symbols: padded[..size] }.passes(chain)
}

// A spare line and its other lines give back the one that's lost, unless just the start of that
// line happens to pass as a whole one.
pub proof fn lost_line_comes_back(spare: Spare, lost: Line, others: [Line], at: Int, chain: Chain) {
  require 0 <= at <= others.size and spare.is_sum_of(others[..at] + [lost] + others[at..])
  require lost.passes(chain)
  claim spare.work_out(lost.number, others, chain) is some(line)
    and line.symbols.is_prefix_of(lost.symbols)

  prove every place in 0..spare_size { spare.less(others)[place] == symbol_at(lost, place) }
  prove ends_at(spare.less(others), lost.symbols.size, lost.number, chain)
}

// A spare line as it was typed, with none for each character that couldn't be read.
pub data TypedSpare { label: Label, marks: List<Symbol?> }

// Returns none unless the text begins with a label that a set could have.
pub fn parse(text: Str) -> TypedSpare? {
  (ends, some(rest)) = text.cut('/') else return none
  (start, some(end)) = ends.cut('-') else return none
  (first, last) = (try lone_number(start), try lone_number(end))

  // From its step on, it's written like an ordinary line.
  tail = try lines.parse(rest)
  step = try Step.of(tail.number)
  if last < first or (last - first) % step != 0 { return none }
  TypedSpare { label: Label { first, last, step }, marks: tail.marks }
}

fn lone_number(text: Str) -> LineNumber? {
  typed = try lines.parse(text)
  if typed.marks.is_empty() and not text.has(':') { typed.number } else { none }
}
