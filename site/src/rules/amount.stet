// A positive decimal number. It's kept exactly as it was typed, since a float would make 0.3048 m
// and 1 ft differ.
import json { Json }
import ./numeral { Number, has_comma_every_fourth, marks_thousands, number_in, simplest }
import ./problem { Problem }

part proofs/amount

pub const max_digits = 15
pub const max_exponent = 60

pub type Digits = Int where 1 <= it <= 999_999_999_999_999
pub type Exponent = Int where -max_exponent <= it <= max_exponent

// This stands for digits × 10^exponent.
pub data Amount { digits: Digits, exponent: Exponent }
pub Amount is Json

pub spec fn Amount.number(self) -> Number { Number { digits: @digits, exponent: @exponent } }

spec fn fits(number: Number) -> Bool {
  0 < number.digits < 1_000_000_000_000_000 and -60 <= number.exponent <= 60
}

// Reads a number such as "0.5", "1,200" or "2.5e-9".
pub fn Amount.parse(text: Str) -> Amount {
  claim succeeds == (number_in(text) is some(number) and fits(number))
  claim if succeeds { number_in(text) == result.number() }
  claim never fails :long_name
  claim if fails :not_positive and not text.has('-') {
    number_in(text) is some(number) and number.digits == 0
  }

  cleaned = text.trim().lower_ascii()
  (decimal, power) = (cleaned.strip_prefix("-") else cleaned).cut('e')
  (grouped, after_point) = decimal.cut('.')
  fraction = after_point else ""
  figures = (without_commas(grouped) else fail Problem.not_a_number) + fraction
  proof zeros_are_limited(figures, (parsed_int(power else "0") else 0) - fraction.size)
  shift = (power else "0").to_int() else fail Problem.not_a_number
  if figures.is_empty() or not figures.bytes.all(c => c.is_digit()) { fail Problem.not_a_number }
  if cleaned.starts_with("-") { fail Problem.not_positive }
  from_figures(figures, i128(shift) - fraction.size)
}

// Commas may only mark thousands. "1,5" and "0,500" are fractions in much of the world, so reading
// them as 15 and 500 would put a thing on the wrong rung without a word.
fn without_commas(whole: Str) -> Text? {
  claim (result is none) == (whole.has(',') and not marks_thousands(whole))
  claim if result is some(figures) { figures.bytes == whole.bytes.filter(c => c != ',') }

  (first, some(rest)) = whole.cut(',') else return whole

  proof first_comma(whole, first.size)
  proof groups_of_three(rest)
  proof replacing_drops_commas(whole)
  if first.size is not 1..=3 or first.starts_with("0") { return none }
  if not rest.split(',').all(group => group.size == 3) { return none }
  whole.replace(",", "")
}

fn from_figures(figures: [u8], shift: i128) -> Amount {
  proved require every c in figures { '0' <= c <= '9' }

  spec exact = simplest(value_of_digits(figures, 10), shift)

  claim succeeds == fits(exact)
  claim if succeeds { result.number() == exact }
  claim if fails :not_positive { exact.digits == 0 }

  proof leading_zeros(figures, figures.find_where(c => c != '0') else figures.size)
  first = figures.find_where(c => c != '0') else fail Problem.not_positive
  last = figures.find_last_where(c => c != '0') else first
  proof trailing_zeros(figures, last, shift)
  proof leading_zeros(figures[..=last], first)
  number = figures[first..=last].parse_digits(10) else fail Problem.too_many_digits
  digits = Digits.of(number) else fail Problem.too_many_digits
  exponent = shift + (figures.size - 1 - last)
  if exponent < -max_exponent { fail Problem.too_small }
  if exponent > max_exponent { fail Problem.too_large }
  Amount { digits, exponent: Int(exponent) }
}

// The power of ten of the first digit, which is 2 for 365.
pub fn Amount.magnitude(self) -> Int { "{@digits}".size - 1 + @exponent }

// Writes out the number divided by 10^power, with commas and no spare zeros.
pub fn Amount.in_full(self, power: Int = 0) -> Text {
  exponent = @exponent - power
  places = max(0, -exponent)
  figures = ("{@digits}" + "0".repeat(max(0, exponent))).pad_start(places + 1, fill: '0')
  point = figures.size - places
  var text = ""
  for i in 0..point {
    if i > 0 and (point - i) % 3 == 0 { text.add(",") }
    text.add(figures[i..i + 1])
  }

  if figures.bytes.find_last_where(c => c != '0') is some(last) and last >= point {
    text.add(".{figures[point..=last]}")
  }

  text
}

// The number as someone would type it, which `parse` reads back.
pub fn Amount.as_typed(self) -> Text {
  power = @magnitude()
  if -7 < power < 13 { @in_full() } else { "{@in_full(power: power)}e{power}" }
}
