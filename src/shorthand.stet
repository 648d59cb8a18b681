// Spells an entry in as few symbols as is practical. FORMAT.md describes the format, which can't
// change.
part proofs/shorthand

import ./changes { Changes }
import ./stock { Name }
import ./symbols { Symbol, base }

pub data Entry { days_since_last: Int, changes: Changes }

// Symbols below this end a number, and the others say that more of it follows.
const final_digits = 16
const leading_digits = base - final_digits

// In a name, the symbols 0 to 25 are the letters a to z.
const space: Symbol = 26
const other_byte: Symbol = 27
const end_of_name: Symbol = 28

// Each part of the format has a spec function that spells it. Its writer claims to return that, and
// its reader claims that if that comes next, it returns the same value and moves past it.
pub spec fn spelled_number(value: Int) -> [Symbol] {
  spelled_leading(value / final_digits) + [value.floor_mod(final_digits)]
}

spec fn spelled_leading(value: Int) -> [Symbol] {
  claim every digit in result { digit >= final_digits }
  claim if value >= 0 { leading_value(result) == value }

  if value <= 0 { return [] }
  spelled_leading((value - 1) / leading_digits) + [final_digits + (value - 1) % leading_digits]
}

spec fn leading_value(digits: [Symbol]) -> Int {
  last = digits.last() else return 0
  leading_value(digits[..digits.size - 1]) * leading_digits + last - final_digits + 1
}

pub fn number(value: Int) -> List<Symbol> {
  require value >= 0
  claim result == spelled_number(value)

  var digits: List<Symbol> = [value % final_digits], rest = value / final_digits
  while rest > 0 {
    invariant spelled_leading(rest) + digits == spelled_number(value)

    digits.insert(0, final_digits + (rest - 1) % leading_digits)
    rest = (rest - 1) / leading_digits
  }

  digits
}

spec fn spelled_byte(byte: u8) -> List<Symbol> {
  match byte {
    'a'..='z' => [Int(byte) - 'a']
    ' ' => [space]
    else => [other_byte] + spelled_number((Int(byte) - '0').floor_mod(256))
  }
}

spec fn spelled_name(text: Name) -> List<Symbol> {
  text.bytes.flat_map(spelled_byte) + [end_of_name]
}

// Bytes are counted from '0', so that the digits in a name such as "rice 50kg" are short.
fn name(text: Name) -> List<Symbol> {
  claim result == spelled_name(text)

  var spelled = List<Symbol>()
  for at, byte in text.bytes {
    invariant spelled == text.bytes[..at].flat_map(spelled_byte)

    match byte {
      'a'..='z' => spelled.push(Int(byte - 'a'))
      ' ' => spelled.push(space)
      else => spelled += [other_byte] + number(Int(byte -% '0'))
    }
  }

  spelled + [end_of_name]
}

spec fn spelled_names(new_names: [Name]) -> List<Symbol> {
  spelled_number(new_names.size) + new_names.flat_map(spelled_name)
}

fn names(new_names: [Name]) -> List<Symbol> {
  claim result == spelled_names(new_names)

  var spelled = number(new_names.size)
  for at, new_name in new_names {
    invariant spelled == spelled_number(new_names.size) + new_names[..at].flat_map(spelled_name)

    spelled += name(new_name)
  }

  spelled
}

spec fn spelled_count_and_sign(count: Int, is_negative: Bool) -> [Symbol] {
  spelled_number(2 * count + Int(is_negative))
}

// A sign shares a symbol with a count that's usually small.
fn count_and_sign(count: Int, is_negative: Bool) -> List<Symbol> {
  number(2 * count + Int(is_negative))
}

spec fn spelled_amounts(all: [Int]) -> [Symbol] {
  unchanged = all.find_where(amount => amount != 0) else return []
  spelled_count_and_sign(unchanged, all[unchanged] < 0)
    + spelled_number(all[unchanged].abs())
    + spelled_amounts(all[unchanged + 1..])
}

fn amounts(all: [Int]) -> List<Symbol> {
  proved require every amount in all { amount > Int.min_value() }
  claim never panics
  claim result == spelled_amounts(all)

  var spelled = List<Symbol>(), unchanged = 0
  for at, amount in all {
    invariant 0 <= unchanged <= at and every passed in at - unchanged..at { all[passed] == 0 }
    invariant spelled + spelled_amounts(all[at - unchanged..]) == spelled_amounts(all)

    if amount == 0 {
      unchanged += 1
    } else {
      spelled += count_and_sign(unchanged, amount < 0) + number(amount.abs())
      unchanged = 0
    }
  }

  spelled
}

pub spec fn spelled_entry(entry: Entry) -> List<Symbol> {
  spelled_count_and_sign(entry.days_since_last.abs(), entry.days_since_last < 0)
    + spelled_names(entry.changes.new_names)
    + spelled_amounts(entry.changes.amounts)
}

pub fn encode(entry: Entry) -> List<Symbol> {
  proved require entry.is_well_formed(entry.changes.amounts.size - entry.changes.new_names.size)
  claim result == spelled_entry(entry)
  claim never panics

  count_and_sign(entry.days_since_last.abs(), entry.days_since_last < 0)
    + names(entry.changes.new_names)
    + amounts(entry.changes.amounts)
}

// Its methods take a value off the front of `rest`, or return none if that's malformed.
pub data Reader { rest: [Symbol] }

fn Reader.symbol(edit self) -> Symbol? {
  symbol = try @rest.first()
  @rest = @rest[1..]
  symbol
}

pub fn Reader.number(edit self) -> Int? {
  claim if result is some(found) { found >= 0 }
  claim every written: Int {
    if written >= 0 and spelled_number(written).is_prefix_of(old @rest) {
      result == written and old @rest == spelled_number(written) + @rest
    }
  }

  var value = 0
  loop {
    spec done = (old @rest).size - @rest.size

    invariant done >= 0 and @rest == (old @rest)[done..]
    invariant every digit in (old @rest)[..done] { digit >= final_digits }
    invariant value == leading_value((old @rest)[..done]) and value >= 0

    prove every written: Int {
      if written >= 0 and spelled_number(written).is_prefix_of(old @rest) {
        has_next_digit(written, old @rest, done)
      }
    } by {
      next_digit(written, old @rest, done)
    }

    digit = try @symbol()
    if digit < final_digits {
      return (try value.checked_mul(final_digits)).checked_add(digit)
    }

    value = try (try value.checked_mul(leading_digits)).checked_add(digit - final_digits + 1)
  }
}

fn Reader.name(edit self) -> Name? {
  claim every written: Name {
    if spelled_name(written).is_prefix_of(old @rest) {
      result == written and old @rest == spelled_name(written) + @rest
    }
  }

  var text = List<u8>()
  loop {
    invariant every written: Name {
      if spelled_name(written).is_prefix_of(old @rest) {
        written.bytes.starts_with(text) and old @rest == text.flat_map(spelled_byte) + @rest
      }
    }

    prove every written: Name {
      if spelled_name(written).is_prefix_of(old @rest) {
        if text.size < written.size {
          spelled_byte(written.bytes[text.size]).is_prefix_of(@rest)
        } else {
          @rest.starts_with([end_of_name])
        }
      }
    }

    match try @symbol() {
      shorthand.end_of_name => return Name.of(try text.utf8())
      shorthand.space => text.push(' ')
      shorthand.other_byte => text.push((try u8.of(try @number())) +% '0')
      letter => text.push('a' + u8(letter))
    }
  }
}

fn Reader.names(edit self) -> List<Name>? {
  claim every written: List<Name> {
    if spelled_names(written).is_prefix_of(old @rest) {
      result == written and old @rest == spelled_names(written) + @rest
    }
  }

  count = try @number()
  var found = List<Name>()
  for at in 0..count {
    invariant every written: List<Name> {
      if spelled_names(written).is_prefix_of(old @rest) {
        count == written.size
          and found == written[..at]
          and old @rest == spelled_number(count) + written[..at].flat_map(spelled_name) + @rest
      }
    }

    found.push(try @name())
  }

  found
}

// Returns the count, and 1 or -1.
fn Reader.count_and_sign(edit self) -> (Int, Int)? {
  claim if result is some((count, _)) { count >= 0 }
  claim every count: Int {
    every is_negative: Bool {
      spelled = spelled_count_and_sign(count, is_negative)
      if 0 <= 2 * count < Int.max_value() and spelled.is_prefix_of(old @rest) {
        result == (count, if is_negative { -1 } else { 1 }) and old @rest == spelled + @rest
      }
    }
  }

  both = try @number()
  (both / 2, if both % 2 == 1 { -1 } else { 1 })
}

// Takes all that's left.
fn Reader.amounts(edit self, item_count: Size) -> List<Int>? {
  claim every written: List<Int> {
    if are_amounts(written, item_count) and old @rest == spelled_amounts(written) {
      result == written
    }
  }

  var found = List.filled(item_count, 0), next = 0
  while not @rest.is_empty() {
    invariant found.size == item_count and 0 <= next <= item_count
    invariant every at in next..item_count { found[at] == 0 }
    invariant every written: List<Int> {
      if are_amounts(written, item_count) and old @rest == spelled_amounts(written) {
        found[..next] == written[..next] and @rest == spelled_amounts(written[next..])
      }
    }

    prove every written: List<Int> {
      if are_amounts(written, item_count) and old @rest == spelled_amounts(written) {
        written[next..].find_where(amount => amount != 0) is some(skip)
          and spelled_count_and_sign(skip, written[next + skip] < 0).is_prefix_of(@rest)
          and @rest
            == spelled_count_and_sign(skip, written[next + skip] < 0)
              + spelled_number(written[next + skip].abs())
              + spelled_amounts(written[next + skip + 1..])
      }
    }

    (unchanged, sign) = try @count_and_sign()
    if unchanged >= found.size - next { return none }
    found[next + unchanged] = sign * try @number()
    next += unchanged + 1
  }

  found
}

spec fn are_amounts(all: [Int], item_count: Int) -> Bool {
  all.size == item_count and every amount in all { amount > Int.min_value() }
}

// Whether the entry has an amount for each item, and no number that's too large to read.
pub spec fn Entry.is_well_formed(self, item_count: Int) -> Bool {
  are_amounts(@changes.amounts, item_count + @changes.new_names.size)
    and 2 * @days_since_last.abs() < Int.max_value()
}

// `item_count` is how many items there were before this entry.
pub fn decode(spelled: [Symbol], item_count: Size) -> Entry? {
  claim every written: Entry {
    if written.is_well_formed(item_count) and spelled == spelled_entry(written) {
      result == written
    }
  }

  var reader = Reader { rest: spelled }
  (days, direction) = try reader.count_and_sign()
  new_names = try reader.names()
  changes = Changes { new_names, amounts: try reader.amounts(item_count + new_names.size) }
  Entry { days_since_last: direction * days, changes }
}
