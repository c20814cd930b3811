// The lemmas that tie `Amount.parse` to what a numeral means.
part of amount

proof fn leading_zeros(figures: [u8], count: Size) {
  require count <= figures.size, every i in 0..count { figures[i] == '0' }

  claim value_of_digits(figures, 10) == value_of_digits(figures[count..], 10)

  if figures.size > 0 {
    leading_zeros(figures[..figures.size - 1], min(count, figures.size - 1))
  }
}

proof fn trailing_zeros(figures: [u8], last: Size, shift: Int) {
  require last < figures.size, '1' <= figures[last] <= '9'
  require every i in last + 1..figures.size { figures[i] == '0' }

  spec exact = simplest(value_of_digits(figures, 10), shift)

  claim exact.digits == value_of_digits(figures[..=last], 10) and exact.digits > 0
  claim exact.exponent == shift + figures.size - 1 - last

  if last + 1 < figures.size { trailing_zeros(figures[..figures.size - 1], last, shift + 1) }
}

// So no run of zeros can make up for an exponent that's too large for an Int.
proof fn zeros_are_limited(figures: [u8], shift: Int) {
  claim if every c in figures { '0' <= c <= '9' } {
    shift <= simplest(value_of_digits(figures, 10), shift).exponent <= shift + figures.size
  }

  if figures.size > 0 { zeros_are_limited(figures[..figures.size - 1], shift + 1) }
}

proof fn replacing_drops_commas(text: [u8]) {
  claim text.replace(",", "") == text.filter(c => c != ',')

  if text.find_bytes(",") is some(at) {
    replacing_drops_commas(text[at + 1..])
    prove text == text[..at] + [','] + text[at + 1..]
    filter_all(text[..at], c => c != ',')
    filter_join(text[..at] + [','], text[at + 1..], c => c != ',')
  } else {
    filter_all(text, c => c != ',')
  }
}

proof fn first_comma(text: [u8], at: Size) {
  require text.find(',') == at

  spec rest = text[at + 1..]

  claim has_comma_every_fourth(text)
    == (at <= 3 and rest.size % 4 == 3 and has_comma_every_fourth(rest))
}

proof fn groups_of_three(text: [u8]) {
  claim text.parts(',').all(group => group.size == 3)
    == (text.size % 4 == 3 and has_comma_every_fourth(text))

  if text.find(',') is some(at) { groups_of_three(text[at + 1..]) }
}
