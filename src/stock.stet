// The items in a storeroom, and the movements that change them.

pub type Quantity = Int where it >= 0
pub type Amount = Int where it >= 1
pub type Name = Text where is_name(it)

pub data Item { name: Name, quantity: Quantity }

// Items are never reordered, or removed once their day is closed, because the notebook refers to
// each by its position.
pub data Stock { items: List<Item> = [] }

pub type Action = listed | came_in(Amount) | went_out(Amount) | counted(Quantity)
pub data Movement { name: Name, action: Action }

pub type Refusal = already_listed(Name) | not_listed(Name) | too_few(Item) | too_many(Name)

pub Refusal is Shown {
  fn text(self) -> Text {
    match self {
      :already_listed(name) => "\"{name}\" is already an item."
      :not_listed(name) => "There is no item \"{name}\". Check its spelling, or list it with `new`."
      :too_few(item) =>
        "The stock of \"{item.name}\" is only {item.quantity}. If that is wrong, use `count`."
      :too_many(name) => "That would be more \"{name}\" than the recorder can count."
    }
  }
}

fn is_name(text: Str) -> Bool {
  not text.is_empty() and not text.char_list().any(c => c.is_unsafe_to_print())
}

spec fn quantity_after(before: Int, action: Action) -> Int {
  match action {
    :listed => before
    :came_in(amount) => before + amount
    :went_out(amount) => before - amount
    :counted(quantity) => quantity
  }
}

// A movement changes the item that it names by just what it says, and no other item.
pub spec fn is_result_of(movement: Movement, before: Stock, after: Stock) -> Bool {
  if movement.action is :listed {
    return after.items == before.items + [Item { name: movement.name, quantity: 0 }]
  }

  after.items.size == before.items.size and any moved, item in before.items {
    item.name == movement.name
      and after.items[moved].name == movement.name
      and after.items[moved].quantity == quantity_after(item.quantity, movement.action)
      and every at, other in before.items { at == moved or after.items[at] == other }
  }
}

// A new item's name has to be free. Any other movement has to name an item, and keep its quantity
// in range.
pub spec fn is_possible(movement: Movement, before: Stock) -> Bool {
  match before.items.first_where(item => item.name == movement.name) {
    none => movement.action is :listed
    some(item) => movement.action is not :listed
      and 0 <= quantity_after(item.quantity, movement.action) <= Int.max_value()
  }
}

// The items that a movement leaves, or none if it isn't possible.
spec fn items_after_one(before: [Item], movement: Movement) -> [Item]? {
  name = movement.name
  at = before.find_where(item => item.name == name) else {
    return if movement.action is :listed { before + [Item { name, quantity: 0 }] } else { none }
  }

  quantity = quantity_after(before[at].quantity, movement.action)
  if movement.action is :listed or not 0 <= quantity <= Int.max_value() { return none }
  before[..at] + [Item { name, quantity }] + before[at + 1..]
}

pub spec fn items_after(start: [Item], movements: [Movement]) -> [Item]? {
  last = movements.last() else return start
  items_after_one(try items_after(start, movements[..movements.size - 1]), last)
}

// If all the movements are possible, so are the first few of them.
pub proof fn earlier_ones_are_possible(start: [Item], movements: [Movement], count: Int) {
  require 0 <= count <= movements.size
  claim items_after(start, movements) is none or items_after(start, movements[..count]) is not none
  decreases movements.size

  if count < movements.size {
    earlier_ones_are_possible(start, movements[..movements.size - 1], count)
  }
}

pub fn Stock.apply(edit self, movement: Movement) {
  // A movement that's refused changes nothing.
  claim if fails { self == old self }

  claim succeeds == is_possible(movement, old self)
  claim if succeeds { is_result_of(movement, old self, self) }
  claim items_after_one(old @items, movement) == if succeeds { some(@items[..]) } else { none }

  name = movement.name
  position = @items.find_where(item => item.name == name) else {
    if movement.action is not :listed { fail Refusal.not_listed(name) }
    @items.push(Item { name, quantity: 0 })
    return
  }

  held = @items[position].quantity
  @items[position].quantity = match movement.action {
    :listed => fail Refusal.already_listed(name)
    :came_in(amount) => held.checked_add(amount) else fail Refusal.too_many(name)
    :went_out(amount) => Quantity.of(held - amount) else fail Refusal.too_few(@items[position])
    :counted(quantity) => quantity
  }
}

// No movement gives two items the same name, so a name always leads to the whole of its quantity.
pub proof fn names_stay_distinct(movement: Movement, before: Stock, after: Stock) {
  require has_distinct_names(before)
  require is_possible(movement, before) and is_result_of(movement, before, after)

  claim has_distinct_names(after)
}

spec fn has_distinct_names(stock: Stock) -> Bool {
  every at, item in stock.items {
    every earlier in 0..at { stock.items[earlier].name != item.name }
  }
}

pub fn Stock.quantity(self, name: Str) -> Quantity? {
  @items.first_where(item => item.name == name)?.quantity
}
