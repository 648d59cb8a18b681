import ./stock { Item, Name, Quantity }

const day = Date.of(2027, 1, 9) else panic("that's a date")
const blank = Closing.of_blank_notebook()

fn stock_of(items: [(Name, Quantity)]) -> Stock {
  Stock { items: items.map(((name, quantity)) => Item { name, quantity }) }
}

fn closing_with(stock: Stock) -> Closing {
  blank.read_entry(blank.write_entry(1, stock, day)) else panic("an entry reads back")
}

test "an entry gives back the stock and the date, even if the clock has gone back" (
  old_items: List<(Name, Quantity, Quantity)>,
  new_items: List<(Name, Quantity)>,
  days_later: i16,
) {
  before = closing_with(stock_of(old_items.map(item => (item.0, item.1))))
  stock = stock_of(old_items.map(item => (item.0, item.2)) + new_items)
  date = day.plus_days(days_later) else panic("that's within 90 years")

  entry = before.write_entry(40, stock, date)
  expect before.read_entry(entry) is some(after) and after.stock == stock and after.date == date
  expect line_count(entry[0]) == entry.size
}

test "a day on which 25 of 200 items moved takes four lines" {
  before = stock_of(List.filled_by(200, at => ("item {at}", 500)))
  var after = copy before
  for moved in 0..25 { after.items[moved * 8].quantity -= 1 + moved }
  expect closing_with(before).write_entry(900, after, day).size == 4
}

const goods = stock_of([("rice 50kg", 20), ("palm oil", 8), ("tomato paste", 144)])

test "an entry is refused with a line missing, repeated or out of order" {
  entry = blank.write_entry(1, goods, day)
  expect entry.size == 3

  order = each([0, 1], [0, 2], [1, 2], [0, 1, 1], [1, 0, 2], [0, 2, 1], [0, 1, 2, 2], List<Int>())
  expect blank.read_entry(order.map(at => entry[at])) is none
}

test "the seal catches a wrong line that passes its own check" {
  var entry = blank.write_entry(1, goods, day)
  at = each(0..entry.size)
  var content = copy entry[at].content()
  position = each(0..content.size)
  content[position] = (content[position] + 1) % symbols.base
  entry[at] = Line.with_check(blank.chain, entry[at].number, content)
  expect blank.read_entry(entry) is none
}

// If this fails, the notebooks that traders have already filled can't be read any more.
test "the lines on paper never change" {
  opening = stock_of([("rice 50kg", 20), ("palm oil", 8)])
  after_sale = stock_of([("rice 50kg", 17), ("palm oil", 8)])
  notebook =
    blank.write_entry(1, opening, day) + closing_with(opening).write_entry(3, after_sale, day)
  expect notebook.map(line => "{line}") == [
    "1: J0HJ NK62 J824 WX5X 0A6Y NWRA",
    "2: G0CD WF8C Y0H4 0896 G13V AKCN",
    "3: 4001 3V73 VDN7 WGV3",
  ]
}
