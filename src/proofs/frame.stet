part of frame

proof fn leading_zeros_add_nothing(zeros: Int, digits: [u8]) {
  claim value_of_digits(repeated_byte('0', zeros) + digits, 10) == value_of_digits(digits, 10)

  if digits.size > 0 {
    leading_zeros_add_nothing(zeros, digits[..digits.size - 1])
  } else {
    zeros_are_zero(repeated_byte('0', zeros))
  }
}

proof fn zeros_are_zero(digits: [u8]) {
  require every c in digits { c == '0' }
  claim value_of_digits(digits, 10) == 0
}

proof fn padding_keeps_value(number: Int, width: Int) {
  require number >= 0

  spec padded = decimal(number).pad_start(width, '0')
  claim value_of_digits(padded, 10) == number and every c in padded { '0' <= c <= '9' }

  // The padding is all leading zeros.
  leading_zeros_add_nothing(width - decimal(number).char_count(), decimal(number))
}

proof fn plain_number_reads_back(text: [u8], is_negative: Bool, digits: [u8], point: Int) {
  require 0 < point <= digits.size, every c in digits { '0' <= c <= '9' }
  require text
    == (if is_negative { ['-'] } else { [] })
      + digits[..point]
      + if point < digits.size { ['.'] + digits[point..] } else { [] }
  claim number_in(text)
    == Number { is_negative, digits: value_of_digits(digits, 10), exponent: point - digits.size }
}

proof fn dropping_digits_divides(digits: [u8], count: Int) {
  require every c in digits { '0' <= c <= '9' }
  claim if count <= digits.size {
    value_of_digits(digits, 10) / pow10(digits.size - count)
      == value_of_digits(digits[..max(count, 0)], 10)
  }

  if count >= digits.size or digits.size == 0 { return }
  earlier = digits[..digits.size - 1]
  dropping_digits_divides(earlier, count)
}

proof fn digits_end_in_zero(digits: Int, shift: Int, zeros: Int, measure: Int) {
  require 0 <= shift < zeros, measure % pow10(zeros) == 0
  require measure == digits * pow10(shift) or measure == -(digits * pow10(shift))
  claim digits % 10 == 0

  pow10_of_sum(shift, zeros - shift)
  multiple = measure / pow10(zeros) * pow10(zeros - shift - 1)
  prove digits == 10 * multiple or digits == -10 * multiple
}
