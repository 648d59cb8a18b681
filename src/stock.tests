fn stock_of_rice(quantity: Quantity) -> Stock { Stock { items: [Item { name: "rice", quantity }] } }

fn rice(action: Action) -> Movement { Movement { name: "rice", action } }

test "goods come in, go out and are counted" {
  var stock = Stock {}
  stock.apply(rice(:listed))
  expect stock.quantity("rice") == 0
  stock.apply(rice(:came_in(20)))
  stock.apply(rice(:went_out(3)))
  expect stock.quantity("rice") == 17
  stock.apply(rice(:counted(2)))
  stock.apply(rice(:went_out(2)))
  expect stock == stock_of_rice(0)
}

test "impossible movements are refused" {
  var stock = stock_of_rice(2)
  expect stock.apply(rice(:listed)) fails :already_listed(_)
  expect stock.apply(rice(:went_out(3))) fails :too_few(_)
  expect stock.apply(rice(:came_in(Int.max_value()))) fails :too_many(_)
  expect stock.apply(Movement { name: "rise", action: :came_in(1) }) fails :not_listed(_)
  expect stock == stock_of_rice(2)
}

test "every way of typing a name gives the same name" {
  expect parse_name("  Rice \t 50KG ") == "rice 50kg"
  expect parse_name("ẸWÀ") == parse_name("e\u{323}wa\u{300}")
  expect parse_name(" ") is none
  expect parse_name("rice\u{1b}[2J") is none
}

test "no character that shows as a space, or as nothing, tells two names apart" {
  for code in u32(0x80)..0xe1000 {
    blank = Char.of(code) else continue
    if blank.is_space() and not blank.is_unsafe_to_print() {
      expect parse_name("palm{blank} oil{blank}") == "palm oil"
    }

    if unicode.is_default_ignorable(blank) {
      expect parse_name("{blank} ewa{blank}\u{300}") == "ewà" and parse_name("{blank}") is none
    }
  }
}

test "a name that's shown can be typed back" (typed: Text) {
  if parse_name(typed) is some(name) { expect parse_name(name) == name }
}

test "items that an earlier version listed with odd blanks can all still be named" {
  names: List<Name> = ["palm\u{a0}oil", "palm oil", "\u{200b}", "rice\u{200b}"]
  stock = Stock { items: names.map(name => Item { name, quantity: 0 }) }
  expect names.all(name => stock.name_for(name) == name)
  expect names.all(name => stock.name_for("{name}\u{200e}") == name)
  expect stock.name_for("Rice") == "rice\u{200b}" and stock.name_for("Salt\u{a0}") == "salt"
}

test "every invisible mark leads to the item that she'd get without it" {
  stock = Stock { items: [Item { name: "palm\u{a0}oil", quantity: 0 }] + stock_of_rice(0).items }
  for code in u32(0x80)..0xe1000 {
    mark = Char.of(code) else continue
    if not unicode.is_default_ignorable(mark) { continue }
    for name in ["palm\u{a0}oil", "rice", "salt"] {
      expect stock.name_for("{mark}{name[..2]}{mark}{name[2..]} {mark}") == stock.name_for(name)
    }
  }
}
