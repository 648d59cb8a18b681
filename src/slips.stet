// Points to where a line was miscopied.
import ./inputs { Heading, Input }
import ./lines { Chain, Line, LineNumber, Typed, check_size, group_size, max_content_size }
import ./symbols { Symbol, base }

// Each unreadable character uses up one of the check's four, and a guess needs some left to test
// it.
const max_unreadable = 2

pub table Slip       | description: Str {
  wrong_number       | "its number is wrong"
  unreadable         | "part of it can't be read"
  wrong_character    | "one character is wrong"
  swapped_characters | "two characters are swapped"
  swapped_groups     | "two groups are swapped"
  dropped_character  | "a character is left out"
  added_character    | "there's a character too many"
}

pub data Guess { slip: Slip, line: Line }

type Marks = List<Symbol?>

// Returns a line that would pass as line `expected`, and is one common slip away from what was
// typed.
// It's only advice: a line that's badly garbled can happen to be near a different one.
pub fn guess(typed: Typed, expected: LineNumber, chain: Chain) -> Guess? {
  claim if result is some(found) { found.line.number == expected and found.line.passes(chain) }

  if typed.marks.size > max_content_size + check_size + 1 { return none }
  for slip in Slip.all {
    if (slip is :wrong_number) != (typed.number != expected) { continue }
    for marks in undone(slip, typed.marks) {
      line = Typed { number: expected, marks }.line() else continue
      if line.passes(chain) { return Guess { slip, line } }
    }
  }

  none
}

// Returns all that could have turned into `marks` by this slip.
fn undone(slip: Slip, marks: [Symbol?]) -> List<Marks> {
  var originals = List<Marks>()
  match slip {
    :wrong_number => originals.push(marks)
    :unreadable => if 1 <= marks.count(mark => mark is none) <= max_unreadable {
      originals = filled_in(marks)
    }
    :wrong_character => for at in 0..marks.size {
      originals += with_each_symbol(marks[..at], marks[at + 1..])
    }
    :swapped_characters => originals = with_neighbors_swapped(marks, 1)
    :swapped_groups => originals = with_neighbors_swapped(marks, group_size)
    :dropped_character => for at in 0..=marks.size {
      originals += with_each_symbol(marks[..at], marks[at..])
    }
    :added_character => for at in 0..marks.size { originals.push(marks[..at] + marks[at + 1..]) }
  }

  originals
}

fn with_each_symbol(before: [Symbol?], after: [Symbol?]) -> List<Marks> {
  List.filled_by(base, symbol => before + [Symbol.of(symbol)] + after)
}

fn filled_in(marks: [Symbol?]) -> List<Marks> {
  at = marks.find_where(mark => mark is none) else return [copy marks]
  with_each_symbol(marks[..at], marks[at + 1..]).flat_map(filled => filled_in(filled))
}

fn with_neighbors_swapped(marks: [Symbol?], width: Int) -> List<Marks> {
  var swapped = List<Marks>()
  for middle in width..=marks.size - width by width {
    (start, end) = (middle - width, middle + width)
    swapped.push(marks[..start] + marks[middle..end] + marks[start..middle] + marks[end..])
  }

  swapped
}

// Returns the positions in `wanted` to look at. If a character was dropped or added, all that
// follows it is out of step, so only the stretch between the matching start and the matching end
// counts.
fn differences(wanted: [Symbol], got: [Symbol?]) -> List<Int> {
  if wanted.size == got.size {
    return List.filled_by(wanted.size, at => at).filter(at => got[at] != wanted[at])
  }

  shared = min(wanted.size, got.size)
  var start = 0, tail = 0
  while start < shared and got[start] == wanted[start] { start += 1 }
  while start + tail < shared and got[got.size - 1 - tail] == wanted[wanted.size - 1 - tail] {
    tail += 1
  }

  // An added character has no position of its own, so its neighbor stands for it.
  if start + tail == wanted.size { return [min(start, wanted.size - 1)] }
  List.filled_by(wanted.size - tail - start, at => start + at)
}

// Returns the right line, and below it a row of pointers to where what she entered differs.
pub fn point_out(heading: Heading, right: [Symbol], entered: Input) -> Text {
  start = "{heading}"
  var pointers = if heading == entered.heading() { "" } else { "^".repeat(start.size) }
  margin = "{start}: ".size
  for position in differences(right, entered.marks()) {
    pointers = pointers.pad_end(margin + position + position / group_size) + "^"
  }

  "  {lines.written(start, right)}\n  {pointers}"
}
