const chain: Chain = [7; 32]

fn full_line(content: [Symbol; 20]) -> Line { Line.with_check(chain, 12, content) }

const sample = full_line([3, 1, 4, 1, 5, 9, 26, 5, 3, 5, 8, 9, 7, 9, 3, 23, 8, 4, 6, 26])

test "a line reads back from its text, and passes" (content: [Symbol; 20], number: LineNumber) {
  line = Line.with_check(chain, number, content[..each(4, 12, 20)])
  expect parse("{line}")?.line() == line
  expect line.passes(chain)
}

test "spacing, small letters and look-alikes don't matter" {
  expect parse(" lO. oi2z-5sac  \t") == parse("10: 0122 55AC")
  expect parse("3 A?C") == Typed { number: 3, marks: [10, none, 11] }
  expect parse("3 A?C")?.line() is none
}

test "a line has to begin with its number" {
  expect parse(each("", ":", "0: 1234", "AC 1234", "99999999999999999999: 1")) is none
}

test "a line fails under another number, or in another notebook" {
  expect not Line { ..sample, number: each(1, 11, 13, 21) }.passes(chain)
  expect not sample.passes([8; 32])
}

test "a line fails if it's cut short or runs on" {
  expect not Line { ..sample, symbols: sample.symbols[..each(0..24)] }.passes(chain)
  expect not Line { ..sample, symbols: sample.symbols + [0, 0, 0, 0] }.passes(chain)
}

fn determinant(rows: [List<Int>]) -> Int {
  top = rows.first() else return 1
  var total = 0
  for column, cell in top {
    minor = rows[1..].map(row => row[..column] + row[column + 1..])
    total += (if column % 2 == 0 { cell } else { -cell }) * determinant(minor)
  }

  total
}

// How a change at this position of a full line moves each of the four check equations.
fn effect(position: Int) -> List<Int> {
  List.filled_by(4, row => if position < 20 {
    weight(row, position)
  } else {
    Int(position - 20 == row)
  })
}

test "no four wrong characters can cancel out, wherever they are" {
  for a in 0..24 {
    for b in 0..a {
      for c in 0..b {
        for d in 0..c {
          expect determinant([effect(a), effect(b), effect(c), effect(d)]) % base != 0
        }
      }
    }
  }
}

type Position = Int where 0 <= it < 24

test "a line fails with up to four wrong characters" (
  content: [Symbol; 20],
  slips: [(Position, Symbol); 4],
) {
  line = full_line(content)
  var copied = copy line
  for (position, symbol) in slips { copied.symbols[position] = symbol }
  expect copied.passes(chain) == (copied == line)
}
