part of decimals

proof fn padding_keeps_value(number: Int, zeros: Int) {
  spec padded = repeated_byte('0', zeros) + decimal(number)

  require number >= 0

  claim padded.size > 0 and are_all_digits(padded) and value_of_digits(padded, 10) == number
}

proof fn whole_number_reads_back(number: Int) {
  claim value_of(signed_decimal(number)) == some(ratio(number, 1))

  padding_keeps_value(number.abs(), 0)
}

proof fn point_reads_back(whole: [u8], places: [u8]) {
  spec units = value_of_digits(whole + places, 10)

  require whole.size > 0, are_all_digits(whole + places)

  claim value_of(whole + ['.'] + places) == some(ratio(units, big.power(10, places.size)))
  claim value_of(['-'] + whole + ['.'] + places) == some(ratio(-units, big.power(10, places.size)))
}
