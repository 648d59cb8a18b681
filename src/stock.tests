fn stock_of_rice(quantity: Quantity) -> Stock { Stock { items: [Item { name: "rice", quantity }] } }

fn rice(action: Action) -> Movement { Movement { name: "rice", action } }

test "goods come in, go out and are counted" {
  var stock = Stock {}
  stock.apply(rice(:listed))
  expect stock.quantity("rice") == 0
  stock.apply(rice(:came_in(20)))
  stock.apply(rice(:went_out(3)))
  expect stock.quantity("rice") == 17
  stock.apply(rice(:counted(2)))
  stock.apply(rice(:went_out(2)))
  expect stock == stock_of_rice(0)
}

test "impossible movements are refused" {
  var stock = stock_of_rice(2)
  expect stock.apply(rice(:listed)) fails :already_listed(_)
  expect stock.apply(rice(:went_out(3))) fails :too_few(_)
  expect stock.apply(rice(:came_in(Int.max_value()))) fails :too_many(_)
  expect stock.apply(Movement { name: "rise", action: :came_in(1) }) fails :not_listed(_)
  expect stock == stock_of_rice(2)
}
