fn typed(text: Str) -> Typed { lines.parse(text) else panic("it has a number") }

fn pointers(text: Str) -> Text {
  right = typed("12: 4K7A 09TE").line() else panic("it's all readable")
  point_out(:number(12), right.symbols, :ordinary(typed(text)))
}

test "the pointers are under the characters to look at" {
  expect pointers("12: 4K1A 09ET") == "  12: 4K7A 09TE\n        ^    ^^"
  expect pointers("12: 4K7A ?9TE") == "  12: 4K7A 09TE\n           ^"
  expect pointers("12: 47A0 9TE") == "  12: 4K7A 09TE\n       ^"
  expect pointers("12: 4K7A 099TE") == "  12: 4K7A 09TE\n             ^"
  expect pointers("12: 4K7A 09TEE") == "  12: 4K7A 09TE\n              ^"
  expect pointers("12:") == "  12: 4K7A 09TE\n      ^^^^ ^^^^"
}

const chain: Chain = [7; 32]

fn sample(size: Int) -> Line {
  Line.with_check(chain, 12, List.filled_by(size, at => (at * at * 5 + at + 3) % base))
}

fn marks_of(line: Line) -> Marks { typed("{line}").marks }

fn expect_found(line: Line, marks: [Symbol?], slip: Slip) {
  if marks == marks_of(line) { return }
  expect guess(Typed { number: 12, marks }, 12, chain) == Guess { slip, line }
}

test "a slip of one character is found wherever it is" {
  line = sample(each(4, 20))
  marks = marks_of(line)
  at = each(0..marks.size)
  (before, after) = (marks[..at], marks[at + 1..])

  expect_found(line, before + after, :dropped_character)
  expect_found(line, before + [none] + after, :unreadable)
  for symbol in 0..base {
    expect_found(line, before + [Symbol.of(symbol)] + after, :wrong_character)
    expect_found(line, before + [Symbol.of(symbol)] + marks[at..], :added_character)
  }
}

test "a swap or a smudge of two characters is found wherever it is" {
  line = sample(each(4, 20))
  var marks = marks_of(line)
  at = each(1..marks.size)
  marks.swap(at - 1, at)
  expect_found(line, marks, :swapped_characters)

  (marks[at - 1], marks[at]) = (none, none)
  expect_found(line, marks, :unreadable)
}

test "swapped groups are found" {
  line = sample(20)
  var marks = marks_of(line)
  start = each(0, 4, 8, 12, 16)
  for at in start..start + 4 { marks.swap(at, at + 4) }
  expect_found(line, marks, :swapped_groups)
}

test "a miscopied number is told from a missing line" {
  line = sample(8)
  renumbered = Typed { number: 21, marks: marks_of(line) }
  expect guess(renumbered, 12, chain) == Guess { slip: :wrong_number, line }
  expect point_out(:number(12), line.symbols, :ordinary(renumbered)) == "  {line}\n  ^^"
  expect guess(typed("{line}"), 11, chain) is none
}

test "there's no guess at a line that's too far gone" {
  text = each("12:", "12: ???? ????", "12: 0000 0000 0000", "12: {"4K7A".repeat(10_000)}")
  expect guess(typed(text), 12, chain) is none
}
