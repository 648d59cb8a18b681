// One line of the notebook: a number, up to five groups of content, and a last group that checks
// it.
//
//     12: 4K7A 09TE W3C1 HH2P
//
// Notebooks outlive this program's versions, so nothing about how a line is written may change.
import bytes { Bytes }
import sha256
import ./symbols { Symbol, base }

pub const group_size = 4
pub const max_content_size = 20
pub const check_size = 4

pub type LineNumber = Int where it >= 1

// A digest of all the earlier entries. A line only passes its check after those same entries.
pub type Chain = [u8; 32]

pub data Line { number: LineNumber, symbols: List<Symbol> }
pub Line is Bytes

// A line as it was typed, with none for each character that couldn't be read.
pub data Typed { number: LineNumber, marks: List<Symbol?> }

// reciprocals[n] * n is 1, modulo the base.
const reciprocals: [Symbol; 24] = [
  0, 1, 15, 10, 22, 6, 5, 25, 11, 13, 3, 8, 17, 9, 27, 2, 20, 12, 21, 26, 16, 18, 4, 24,
]

// The weights are a Cauchy matrix, which makes the check a Reed-Solomon code: two lines of one size
// that both pass in the same place differ in at least five symbols.
fn weight(row: Int, position: Int) -> Symbol { reciprocals[max_content_size + row - position] }

spec fn exact_sum(row: Int, content: [Symbol], count: Int) -> Int {
  if not (0 <= row < check_size and 0 < count <= min(content.size, max_content_size)) { return 0 }
  exact_sum(row, content, count - 1) + weight(row, count - 1) * content[count - 1]
}

fn weighted_sum(row: Int, content: [Symbol]) -> Int {
  require 0 <= row < check_size and content.size <= max_content_size
  claim result == exact_sum(row, content, content.size) and result >= 0

  var sum = 0
  for position, symbol in content { sum += weight(row, position) * symbol }

  sum
}

// Ties a check to the line's place in the notebook, and to its size.
fn salt(chain: Chain, number: LineNumber, content_size: Int) -> [u8; 32] {
  sha256.sha256(concat([chain, "line {number} of size {content_size}"]))
}

fn check_symbol(row: Int, salted: [u8; 32], content: [Symbol]) -> Symbol {
  (Int(salted[row]) + weighted_sum(row, content)) % base
}

pub fn Line.with_check(chain: Chain, number: LineNumber, content: [Symbol]) -> Line {
  require is_content_size(content.size)
  claim result.number == number and result.passes(chain) and result.content() == content

  salted = salt(chain, number, content.size)
  check_group = List.filled_by(check_size, row => check_symbol(row, salted, content))
  Line { number, symbols: content + check_group }
}

// Groups are always whole, so a character that's dropped or added never goes unnoticed.
fn is_content_size(size: Int) -> Bool { 0 < size <= max_content_size and size % group_size == 0 }

pub fn Line.has_possible_size(self) -> Bool { is_content_size(@symbols.size - check_size) }

pub fn Line.passes(self, chain: Chain) -> Bool {
  size = @symbols.size - check_size
  if not is_content_size(size) { return false }

  salted = salt(chain, @number, size)
  every row in 0..check_size {
    @symbols[size + row] == check_symbol(row, salted, @symbols[..size])
  }
}

proof fn sum_after_slip(right: [Symbol], wrong: [Symbol], at: Int, count: Int) {
  require 0 <= count <= right.size <= max_content_size and wrong.size == right.size and at >= 0
  require every other in 0..right.size { other == at or wrong[other] == right[other] }
  claim exact_sum(0, wrong, count) - exact_sum(0, right, count)
    == if at < count { weight(0, at) * (wrong[at] - right[at]) } else { 0 }

  if count > 0 { sum_after_slip(right, wrong, at, count - 1) }
}

// A line with one wrong character always fails its check.
pub proof fn wrong_character_is_caught(chain: Chain, right: Line, wrong: Line, at: Int) {
  require right.passes(chain) and wrong.number == right.number
  require wrong.symbols.size == right.symbols.size and 0 <= at < right.symbols.size
  require every other in 0..right.symbols.size {
    (wrong.symbols[other] == right.symbols[other]) == (other != at)
  }

  claim not wrong.passes(chain)

  size = right.symbols.size - check_size
  if at < size {
    sum_after_slip(right.symbols[..size], wrong.symbols[..size], at, size)
    prove (weight(0, at) * (wrong.symbols[at] - right.symbols[at])).floor_mod(base) != 0 by {
      cases at
    }
  } else {
    prove wrong.symbols[..size] == right.symbols[..size]
  }
}

pub fn Line.content(self) -> [Symbol] {
  require @symbols.size >= check_size

  @symbols[..@symbols.size - check_size]
}

// How a line of either kind is written in the notebook, after its number or its label.
pub fn written(heading: Str, line_symbols: [Symbol]) -> Text {
  var text = "{heading}: "
  for position, symbol in line_symbols {
    if position > 0 and position % group_size == 0 { text.push(' ') }
    text.push_char(symbols.to_char(symbol))
  }

  text
}

pub Line is Shown {
  fn text(self) -> Text { written("{@number}", @symbols) }
}

const separators = ascii_set(" \t:.,-")

// Returns none unless the text begins with a line number. Spacing after that doesn't matter.
pub fn parse(text: Str) -> Typed? {
  parts = text.split_in(separators).filter(part => not part.is_empty())
  number = try parse_number(try parts.first())
  Typed { number, marks: parts[1..].join("").char_list().map(c => symbols.from_char(c)) }
}

fn parse_number(label: Str) -> LineNumber? {
  var digits = ""
  for character in label.chars {
    digits.push_char(symbols.to_char(try symbols.from_char(character)))
  }

  LineNumber.of(try digits.to_int())
}

// Returns none if any character couldn't be read.
pub fn symbols_of(marks: [Symbol?]) -> List<Symbol>? {
  readable = marks.filter_map(mark => mark)
  if readable.size == marks.size { readable } else { none }
}

pub fn Typed.line(self) -> Line? { Line { number: @number, symbols: try symbols_of(@marks) } }

pub fn Line.as_typed(self) -> Typed {
  claim result.number == @number and result.line() == self

  Typed { number: @number, marks: @symbols.map(symbol => some(symbol)) }
}

// Whether the text is a line's number and the word "lost".
pub fn says_lost(text: Str) -> Bool {
  text.split_in(separators).filter(part => not part.is_empty()) is [_, word]
    and word.equals_no_case_ascii("lost")
}
