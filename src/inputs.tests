test "a spare line is typed as loosely as any other" {
  expect parse("2-8/3: 01?C") == :spare(TypedSpare {
    label: spares.Label { first: 2, last: 8, step: 3 },
    marks: [0, 1, none, 11],
  })

  expect parse(each("2-8/3 01?c", " z - B / 3 :o l?c\t", "2-8/3.0-1-?-C")) == parse("2-8/3: 01?C")
}

test "a dash or a slash in an ordinary line doesn't make it a spare one" {
  text = each("2-8301-4K7A", "2: 8/3 A", "2: 1-7/3", "2-0H/D-4K7A", "2 8/3 A")
  expect parse(text) is :ordinary(typed) and typed == lines.parse(text) and typed.number == 2
}

test "a label that no set could have is refused" {
  label = each("2-9/3", "8-2/3", "2-2/0", "2-2/51", "0-3/3", "2-?/3", "2/3", "2-5-8/3", "2-8/")
  expect parse("{label}: 4K7A") fails :bad_label
}

test "only the word marks a line as lost" {
  expect parse(each("3: lost", " 3 LOST ", "3.Lost.")) is :lost(typed) and typed.number == 3
  expect parse(each("3: 105T", "3: lost 4K7A", "3: 4K7A lost")) is :ordinary(_)
}
