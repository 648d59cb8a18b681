// All that the recorder knows about one storeroom.
import bytes { Bytes }
import ./stock { Movement, Stock }

pub type Storeroom {
  pub readonly stock: Stock = Stock {},
  pub readonly movements: List<Movement> = [],
}

pub Storeroom is Bytes { is_saved = true }

pub fn Storeroom.new() -> Storeroom { Storeroom {} }

pub fn Storeroom.record(edit self, movement: Movement) {
  claim if fails { self == old self }

  @stock.apply(movement)
  @movements.push(movement)
}
