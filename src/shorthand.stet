// Spells an entry in as few symbols as is practical. FORMAT.md describes the format, which can't
// change.
part proofs/shorthand

import ./changes { Changes }
import ./stock { Name }
import ./symbols { Symbol, base }

pub data Entry { days_since_last: Int, changes: Changes }

// Symbols below this end a number, and the others say that more of it follows.
const final_digits = 16
const leading_digits = base - final_digits

// In a name, the symbols 0 to 25 are the letters a to z.
const space: Symbol = 26
const other_byte: Symbol = 27
const end_of_name: Symbol = 28

// Each part of the format has a spec function that spells it. Its writer claims to return that, and
// its reader claims that if that comes next, it returns the same value and moves past it.
pub spec fn spelled_number(value: Int) -> [Symbol] {
  spelled_leading(value / final_digits) + [value.floor_mod(final_digits)]
}

spec fn spelled_leading(value: Int) -> [Symbol] {
  claim every digit in result { digit >= final_digits }
  claim if value >= 0 { leading_value(result) == value }

  if value <= 0 { return [] }
  spelled_leading((value - 1) / leading_digits) + [final_digits + (value - 1) % leading_digits]
}

spec fn leading_value(digits: [Symbol]) -> Int {
  last = digits.last() else return 0
  leading_value(digits[..digits.size - 1]) * leading_digits + last - final_digits + 1
}

pub fn number(value: Int) -> List<Symbol> {
  require value >= 0
  claim result == spelled_number(value)

  var digits: List<Symbol> = [value % final_digits], rest = value / final_digits
  while rest > 0 {
    invariant spelled_leading(rest) + digits == spelled_number(value)

    digits.insert(0, final_digits + (rest - 1) % leading_digits)
    rest = (rest - 1) / leading_digits
  }

  digits
}

spec fn spelled_byte(byte: u8) -> List<Symbol> {
  match byte {
    'a'..='z' => [Int(byte) - 'a']
    ' ' => [space]
    else => [other_byte] + spelled_number((Int(byte) - '0').floor_mod(256))
  }
}

spec fn spelled_name(text: Name) -> List<Symbol> {
  text.bytes.flat_map(spelled_byte) + [end_of_name]
}

// Bytes are counted from '0', so that the digits in a name such as "rice 50kg" are short.
fn name(text: Name) -> List<Symbol> {
  claim result == spelled_name(text)

  var spelled = List<Symbol>()
  for at, byte in text.bytes {
    invariant spelled == text.bytes[..at].flat_map(spelled_byte)

    match byte {
      'a'..='z' => spelled.push(Int(byte - 'a'))
      ' ' => spelled.push(space)
      else => spelled += [other_byte] + number(Int(byte -% '0'))
    }
  }

  spelled + [end_of_name]
}

// A sign shares a symbol with a count that's usually small.
fn count_and_sign(count: Int, is_negative: Bool) -> List<Symbol> {
  number(2 * count + Int(is_negative))
}

pub fn encode(entry: Entry) -> List<Symbol> {
  var spelled = count_and_sign(entry.days_since_last.abs(), entry.days_since_last < 0)
  spelled += number(entry.changes.new_names.size)
  for new_name in entry.changes.new_names { spelled += name(new_name) }

  var unchanged = 0
  for amount in entry.changes.amounts {
    if amount == 0 {
      unchanged += 1
    } else {
      spelled += count_and_sign(unchanged, amount < 0) + number(amount.abs())
      unchanged = 0
    }
  }

  spelled
}

// Its methods take a value off the front of `rest`, or return none if that's malformed.
pub data Reader { rest: [Symbol] }

fn Reader.symbol(edit self) -> Symbol? {
  symbol = try @rest.first()
  @rest = @rest[1..]
  symbol
}

pub fn Reader.number(edit self) -> Int? {
  claim every written: Int {
    if written >= 0 and spelled_number(written).is_prefix_of(old @rest) {
      result == written and old @rest == spelled_number(written) + @rest
    }
  }

  var value = 0
  loop {
    spec done = (old @rest).size - @rest.size

    invariant done >= 0 and @rest == (old @rest)[done..]
    invariant every digit in (old @rest)[..done] { digit >= final_digits }
    invariant value == leading_value((old @rest)[..done])

    prove every written: Int {
      if written >= 0 and spelled_number(written).is_prefix_of(old @rest) {
        has_next_digit(written, old @rest, done)
      }
    } by {
      next_digit(written, old @rest, done)
    }

    digit = try @symbol()
    if digit < final_digits {
      return (try value.checked_mul(final_digits)).checked_add(digit)
    }

    value = try (try value.checked_mul(leading_digits)).checked_add(digit - final_digits + 1)
  }
}

fn Reader.name(edit self) -> Name? {
  claim every written: Name {
    if spelled_name(written).is_prefix_of(old @rest) {
      result == written and old @rest == spelled_name(written) + @rest
    }
  }

  var text = List<u8>()
  loop {
    invariant every written: Name {
      if spelled_name(written).is_prefix_of(old @rest) {
        written.bytes.starts_with(text) and old @rest == text.flat_map(spelled_byte) + @rest
      }
    }

    prove every written: Name {
      if spelled_name(written).is_prefix_of(old @rest) {
        if text.size < written.size {
          spelled_byte(written.bytes[text.size]).is_prefix_of(@rest)
        } else {
          @rest.starts_with([end_of_name])
        }
      }
    }

    match try @symbol() {
      shorthand.end_of_name => return Name.of(try text.utf8())
      shorthand.space => text.push(' ')
      shorthand.other_byte => text.push((try u8.of(try @number())) +% '0')
      letter => text.push('a' + u8(letter))
    }
  }
}

// Returns the count, and 1 or -1.
fn Reader.count_and_sign(edit self) -> (Int, Int)? {
  both = try @number()
  (both / 2, if both % 2 == 1 { -1 } else { 1 })
}

// `item_count` is how many items there were before this entry.
pub fn decode(spelled: [Symbol], item_count: Size) -> Entry? {
  var reader = Reader { rest: spelled }
  (days, direction) = try reader.count_and_sign()
  var new_names = List<Name>()
  for _ in 0..try reader.number() { new_names.push(try reader.name()) }

  var amounts = List.filled(item_count + new_names.size, 0), next = 0
  while not reader.rest.is_empty() {
    (unchanged, sign) = try reader.count_and_sign()
    if unchanged >= amounts.size - next { return none }
    amounts[next + unchanged] = sign * try reader.number()
    next += unchanged + 1
  }

  Entry { days_since_last: direction * days, changes: Changes { new_names, amounts } }
}
