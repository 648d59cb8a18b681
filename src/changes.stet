// The net changes between one closing and the next.
import ./stock { Item, Name, Quantity, Stock }

pub data Changes {
  new_names: List<Name>,
  amounts: List<Int>,  // one for each item, old or new, in the stock's order
}

// Whether `after` has all of `before`'s items, in the same positions.
pub fn can_follow(before: Stock, after: Stock) -> Bool {
  before.items.size <= after.items.size
    and every at in 0..before.items.size { before.items[at].name == after.items[at].name }
}

pub fn between(before: Stock, after: Stock) -> Changes {
  require can_follow(before, after)
  claim every amount in result.amounts { amount > Int.min_value() }

  Changes {
    new_names: after.items[before.items.size..].map(item => item.name),
    amounts: List.filled_by(after.items.size, at => {
      after.items[at].quantity - if at < before.items.size { before.items[at].quantity } else { 0 }
    }),
  }
}

spec fn quantity_at(stock: Stock, at: Int) -> Int {
  if 0 <= at < stock.items.size { stock.items[at].quantity } else { 0 }
}

// Returns none if these changes can't have been made to that stock.
pub fn Changes.applied_to(self, before: Stock) -> Stock? {
  spec count = before.items.size + @new_names.size
  claim (result is not none)
    == (@amounts.size == count and every at in 0..count {
      0 <= quantity_at(before, at) + @amounts[at] <= Int.max_value()
    })

  claim if result is some(after) {
    after.items.size == count
      and can_follow(before, after)
      and every at, name in @new_names { after.items[before.items.size + at].name == name }
      and every at in 0..count {
        after.items[at].quantity == quantity_at(before, at) + @amounts[at]
      }
  }

  starting = copy before.items + @new_names.map(name => Item { name, quantity: 0 })
  if starting.size != @amounts.size { return none }

  var items = List<Item>()
  for at, item in starting {
    quantity = try Quantity.of(try item.quantity.checked_add(@amounts[at]))
    items.push(Item { name: item.name, quantity })
  }

  Stock { items }
}

// The net changes give back every name and every quantity exactly.
pub proof fn nothing_is_lost(before: Stock, after: Stock) {
  require can_follow(before, after)

  claim between(before, after).applied_to(before) == after
}
