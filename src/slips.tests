fn typed(text: Str) -> Typed { lines.parse(text) else panic("it has a number") }

fn pointers(text: Str) -> Text {
  right = typed("12: 4K7A 09TE").line() else panic("it's all readable")
  point_out(right, typed(text))
}

test "the pointers are under the characters to look at" {
  expect pointers("12: 4K1A 09ET") == "  12: 4K7A 09TE\n        ^    ^^"
  expect pointers("12: 4K7A ?9TE") == "  12: 4K7A 09TE\n           ^"
  expect pointers("12: 47A0 9TE") == "  12: 4K7A 09TE\n       ^"
  expect pointers("12: 4K7A 099TE") == "  12: 4K7A 09TE\n             ^"
  expect pointers("12: 4K7A 09TEE") == "  12: 4K7A 09TE\n              ^"
  expect pointers("12:") == "  12: 4K7A 09TE\n      ^^^^ ^^^^"
}
