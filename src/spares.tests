import ./shop { sample_notebook }

fn notebook() -> List<Line> {
  sample_notebook.map(text => lines.parse(text)?.line() else panic("that's a line"))
}

fn labels(first: LineNumber, last: LineNumber, step: Step) -> Text {
  SpareSet { first, last, step }.labels().map(label => "{label}").join(" ")
}

test labels {
  1, 8, 3   => "1-7/3 2-8/3 3-6/3"
  9, 12, 1  => "9-12/1"
  9, 12, 3  => "9-12/3 10-10/3 11-11/3"
  9, 10, 50 => "9-9/50 10-10/50"
}

test "a spare line is the sum of the lines that it covers" {
  expect SpareSet { first: 1, last: 8, step: 3 }.labels()
      .map(label => "{Spare.of(label, notebook())}")
    == shop.sample_spares
}

test "a spare line for one short line is that line, padded" {
  expect "{Spare.of(Label { first: 8, last: 8, step: 2 }, notebook())}"
    == "8-8/2: 18Y5 YY7M 0000 0000 0000 0000"
}

test "a set covers each line of its run once" {
  set = SpareSet { first: 5, last: each(5..20), step: each(1, 2, 3, 7, 50) }
  expect set.labels().flat_map(label => label.numbers()).sorted()
    == List.filled_by(set.last - 4, at => 5 + at)
}

test "a line of any length is worked out" (content: [Symbol; 20]) {
  line = Line.with_check([7; 32], 2, content[..each(4, 8, 12, 16, 20)])
  spare = Spare.of(Label { first: 1, last: 2, step: 1 }, [notebook()[0], line])
  expect spare.work_out(2, notebook()[..1], [7; 32]) == line
}

test "a check group of 0000 isn't taken for padding" {
  line = Line.with_check([7; 32], 1, [2, 3, 23, 19])
  expect "{line}".ends_with(" 0000")
  expect Spare.of(Label { first: 1, last: 1, step: 1 }, [line]).work_out(1, [], [7; 32]) == line
}

test "a slip anywhere in a spare line is noticed, even in the lost line's padding" {
  line = Line.with_check([7; 32], 1, [1, 2, 3, 4])
  var spare = Spare.of(Label { first: 1, last: 1, step: 1 }, [line])
  place = each(0..spare_size)
  spare.symbols[place] = (spare.symbols[place] + 1) % base
  expect spare.work_out(1, [], [7; 32]) is none
}
