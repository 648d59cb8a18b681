// Lemmas for the proof that shorthand reads back.
part of shorthand

proof fn leading_value_grows(digits: [Symbol], count: Int) {
  require 0 <= count <= digits.size and every digit in digits { digit >= final_digits }
  claim 0 <= leading_value(digits[..count]) <= leading_value(digits)

  if digits.size > 0 {
    leading_value_grows(digits[..digits.size - 1], min(count, digits.size - 1))
  }
}

// After `done` leading digits, the next digit either completes `written` or stays within it, so the
// reader doesn't overflow.
spec fn has_next_digit(written: Int, symbols: [Symbol], done: Int) -> Bool {
  if not 0 <= done < min(symbols.size, spelled_number(written).size) { return false }

  so_far = leading_value(symbols[..done])
  so_far >= 0
    and if symbols[done] < final_digits {
      done + 1 == spelled_number(written).size and so_far * final_digits + symbols[done] == written
    } else {
      so_far * leading_digits + symbols[done] - final_digits + 1 <= written
    }
}

proof fn next_digit(written: Int, symbols: [Symbol], done: Int) {
  require written >= 0 and spelled_number(written).is_prefix_of(symbols)
  require 0 <= done <= symbols.size and every digit in symbols[..done] { digit >= final_digits }
  claim has_next_digit(written, symbols, done)

  leading_value_grows(spelled_leading(written / final_digits), done)
}

proof fn leading_digits_are_few(value: Int, count: Int) {
  require count >= 0 and value < leading_digits.power(count)
  claim spelled_leading(value).size <= count

  if value > 0 {
    leading_digits_are_few((value - 1) / leading_digits, count - 1)
  }
}

pub proof fn number_is_short(value: Int) {
  require 0 <= value <= Int.max_value()
  claim spelled_number(value).size <= 17

  leading_digits_are_few(value / final_digits, 16)
}
