// The characters that are written in the notebook.

// None of these looks like another in handwriting. There's a prime number of them, which the check
// on each line relies on.
const alphabet = "0123456789ACDEFGHJKMNPQRTVWXY"
pub const base = 29

pub type Symbol = Int where 0 <= it < base

pub fn to_char(symbol: Symbol) -> Char { Char(alphabet[symbol]) }

// Accepts small letters, and reads each letter that was left out as the symbol that it looks like.
pub fn from_char(typed: Char) -> Symbol? {
  meant: u8 = match try u8.of(Int(typed.upper_ascii())) {
    'O' => '0'
    'I' | 'L' => '1'
    'Z' => '2'
    'S' => '5'
    'B' => '8'
    'U' => 'V'
    other => other
  }

  Symbol.of(try alphabet.find(meant))
}

test "every symbol reads back, as a capital or a small letter" {
  symbol = each(0..base)
  expect from_char(to_char(symbol)) == symbol
  expect from_char(to_char(symbol).lower_ascii()) == symbol
}

test "look-alikes are the same symbol" {
  expect "OoIlZSBU".char_list().map(c => from_char(c))
    == "0011258V".char_list().map(c => from_char(c))
  expect from_char('?') is none and from_char('ọ') is none
}
