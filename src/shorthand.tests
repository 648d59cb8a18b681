import ./stock { Quantity }

test "a number reads back, and leaves what follows it" (value: Quantity, after: List<Symbol>) {
  spelled = number(value) + after
  var reader = Reader { rest: spelled }
  expect reader.number() == value and reader.rest == after
}

test "small numbers are short" {
  expect [0, 15, 16, 223, 224, 2927, 2928].map(value => number(value).size) == [1, 1, 2, 2, 3, 3, 4]
}

test "an entry is spelled as FORMAT.md says" {
  entry = Entry {
    days_since_last: 1,
    changes: Changes { new_names: ["a 5"], amounts: [-3, 0, 20] },
  }

  expect encode(entry) == [2, 1, 0, 26, 27, 5, 28, 1, 3, 2, 16, 4]
}

type Difference = Int where it > Int.min_value()

test "an entry reads back" (
  days: i32,
  old_items: List<Difference>,
  new_items: List<(Name, Quantity)>,
) {
  var changes = Changes { new_names: [], amounts: [] }
  for amount in old_items { changes.amounts.push(amount) }
  for (new_name, quantity) in new_items {
    changes.new_names.push(new_name)
    changes.amounts.push(quantity)
  }

  entry = Entry { days_since_last: days, changes }
  expect decode(encode(entry), old_items.size) == entry
}

test "Yoruba and Hausa names, and the largest amounts, read back" {
  most = Int.max_value()
  changes = Changes { new_names: ["ẹ̀wà (olóyin)", "ƙuli-ƙuli"], amounts: [-most, most, 0] }
  entry = Entry { days_since_last: -9, changes }
  expect decode(encode(entry), 1) == entry
}

test "malformed entries are refused" {
  expect decode([], 1) is none
  expect decode([0, 1, 3], 1) is none                              // The name doesn't end.
  expect decode([0, 1, 28], 1) is none                             // The name is empty.
  expect decode([0, 0, 2, 1], 1) is none                           // There's no second item.
  expect decode([0, 0, 0] + List.filled(30, 28) + [1], 1) is none  // The amount is too large.
}

test "no symbols can crash the reader" (spelled: List<Symbol>, item_count: u8) {
  _ = decode(spelled, item_count)
}
