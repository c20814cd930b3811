// What a typed number means. Nothing here runs: `Amount.parse` is proved to agree with it.

// This stands for digits × 10^exponent, with no limit on either.
pub spec data Number { digits: Int, exponent: Int }

// The number that some text spells, or none if it isn't plainly one number with no sign.
pub spec fn number_in(text: Str) -> Number? {
  (decimal, power) = text.trim().lower_ascii().cut('e')
  (whole, after_point) = decimal.cut('.')
  fraction = after_point else ""
  figures = whole.filter(c => c != ',') + fraction
  if figures.size == 0 or not every c in figures { '0' <= c <= '9' } { return none }
  if whole.has(',') and not marks_thousands(whole) { return none }
  shift = if power is some(written) { try parsed_int(written) } else { 0 }
  simplest(value_of_digits(figures, 10), shift - fraction.size)
}

// Counting from the right, every fourth character is a comma, and no other is.
pub spec fn marks_thousands(whole: [u8]) -> Bool {
  not whole.starts_with("0") and not whole.starts_with(",") and has_comma_every_fourth(whole)
}

pub spec fn has_comma_every_fourth(text: [u8]) -> Bool {
  every i in 0..text.size { (text[i] == ',') == ((text.size - i) % 4 == 0) }
}

// The same number, with its last zeros moved into the exponent.
pub spec fn simplest(digits: Int, exponent: Int) -> Number {
  decreases digits

  if digits > 0 and digits % 10 == 0 { return simplest(digits / 10, exponent + 1) }
  Number { digits, exponent }
}
