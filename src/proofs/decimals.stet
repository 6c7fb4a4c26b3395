part of decimals

proof fn padding_keeps_value(number: Int, zeros: Int) {
  spec padded = repeated_byte('0', zeros) + decimal(number)

  require number >= 0

  claim padded.size > 0 and are_all_digits(padded) and value_of_digits(padded, 10) == number

  decimal_back(number)
  leading_zeros_are_ignored(repeated_byte('0', zeros), decimal(number))
}

proof fn leading_zeros_are_ignored(zeros: [u8], digits: [u8]) {
  require every byte in zeros { byte == '0' }
  claim value_of_digits(zeros + digits, 10) == value_of_digits(digits, 10)
  decreases zeros.size + digits.size

  if digits.size > 0 {
    others = digits[..digits.size - 1]
    prove (zeros + digits)[..zeros.size + digits.size - 1] == zeros + others
    leading_zeros_are_ignored(zeros, others)
  } else if zeros.size > 0 {
    leading_zeros_are_ignored(zeros[..zeros.size - 1], [])
  }
}

proof fn whole_number_reads_back(number: Int) {
  claim value_of(signed_decimal(number)) == some(ratio(number, 1))

  padding_keeps_value(number.abs(), 0)
}

proof fn point_reads_back(whole: [u8], places: [u8]) {
  spec units = value_of_digits(whole + places, 10)

  require whole.size > 0, are_all_digits(whole + places)

  claim value_of(whole + ['.'] + places) == some(ratio(units, big.power(10, places.size)))
  claim value_of(['-'] + whole + ['.'] + places) == some(ratio(-units, big.power(10, places.size)))
}
