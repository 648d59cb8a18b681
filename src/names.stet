// Reads the name of an item as she types it.
//
// A name is tidied in two passes, because earlier versions listed names with odd spaces and
// invisible marks in them. The light pass keeps those, so that each such item can still be moved.
// The full pass evens them out, so that every other way of typing a name finds the same item.
import unicode
import ./stock { Name, Stock }

// Returns the name of the item that she means, or else the name that a new one would get.
pub fn name_for(stock: Stock, typed: Str) -> Name? {
  exact = try lightly_tidied(typed)
  if stock.quantity(exact) is not none { return exact }

  name = try fully_tidied(typed)
  stock.items.first_where(item => fully_tidied(item.name) == name)?.name else name
}

// Drops direction marks, and evens out capitals, accents and ordinary spaces.
fn lightly_tidied(typed: Str) -> Name? {
  kept = without(typed, is_direction_mark)
  Name.of(unicode.name_key(kept).words().list().join(" "))
}

// Also drops every other invisible mark, and evens out spaces of every kind.
fn fully_tidied(typed: Str) -> Name? {
  visible = without(try lightly_tidied(typed), unicode.is_default_ignorable)
  Name.of(unicode.words(unicode.name_key(visible)).join(" "))
}

// These are the only invisible marks that no name can have, since they could reorder what's
// printed.
fn is_direction_mark(character: Char) -> Bool {
  unicode.is_default_ignorable(character) and character.is_unsafe_to_print()
}

fn without(text: Str, is_dropped: fn(Char) -> Bool) -> Text {
  var kept = ""
  for character in text.chars {
    if not is_dropped(character) { kept.push_char(character) }
  }

  kept
}
