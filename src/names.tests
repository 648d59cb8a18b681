import ./stock { Item }

fn stock_of(names: [Name]) -> Stock {
  Stock { items: names.map(name => Item { name, quantity: 0 }) }
}

test "every way of typing a name gives the same name" {
  expect fully_tidied("  Rice \t 50KG ") == "rice 50kg"
  expect fully_tidied("ẸWÀ") == fully_tidied("e\u{323}wa\u{300}")
  expect fully_tidied(" ") is none
  expect fully_tidied("rice\u{1b}[2J") is none
}

test "no character that shows as a space, or as nothing, tells two names apart" {
  for code in u32(0x80)..0xe1000 {
    blank = Char.of(code) else continue
    if blank.is_space() and not blank.is_unsafe_to_print() {
      expect fully_tidied("palm{blank} oil{blank}") == "palm oil"
    }

    if unicode.is_default_ignorable(blank) {
      expect fully_tidied("{blank} ewa{blank}\u{300}") == "ewà" and fully_tidied("{blank}") is none
    }
  }
}

test "a name that's shown can be typed back" (typed: Text) {
  if fully_tidied(typed) is some(name) { expect fully_tidied(name) == name }
}

test "items that an earlier version listed with odd blanks can all still be named" {
  names: List<Name> = ["palm\u{a0}oil", "palm oil", "\u{200b}", "rice\u{200b}"]
  stock = stock_of(names)
  expect names.all(name => name_for(stock, name) == name)
  expect names.all(name => name_for(stock, "{name}\u{200e}") == name)
  expect name_for(stock, "Rice") == "rice\u{200b}" and name_for(stock, "Salt\u{a0}") == "salt"
}

test "every invisible mark leads to the item that she'd get without it" {
  stock = stock_of(["palm\u{a0}oil", "rice"])
  for code in u32(0x80)..0xe1000 {
    mark = Char.of(code) else continue
    if not unicode.is_default_ignorable(mark) { continue }
    for name in ["palm\u{a0}oil", "rice", "salt"] {
      expect name_for(stock, "{mark}{name[..2]}{mark}{name[2..]} {mark}") == name_for(stock, name)
    }
  }
}
