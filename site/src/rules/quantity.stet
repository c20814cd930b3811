// A number in any of the ways that people write one, such as "3 1/2" or "2.5 million".
import big
import ./amount { Amount, Digits, Exponent, max_exponent }
import ./numeral { number_in }
import ./problem { Problem }

// Each text here is for `Amount.parse` to read, so "2.5 million" is the decimal "2.5e6".
pub type Quantity = decimal(Text) | fraction(whole: Text, above: Text, below: Text)

table Multiplier | power: Int {
  thousand       | 3
  million        | 6
  billion        | 9
  trillion       | 12
}

// How many bytes a word such as " million" takes at the start of some text, if it's there.
pub fn multiplier_size(text: Str) -> Size {
  rest = text.trim_start()
  word = Multiplier.all.first_where(known => rest.starts_with(known.name)) else return 0
  text.size - rest.size + word.name.size
}

// Cuts up some text that's in lower case. The pieces needn't be numbers, until they're read.
pub fn Quantity.of(text: Str) -> Quantity {
  if text.cut('/') is (before, some(below)) {
    (whole, some(above)) = before.trim().cut_last(' ') else return :fraction("0", before, below)
    return :fraction(whole, above, below)
  }

  if text.cut('x') is (figures, some(factor)) and factor.cut('^') is (base, some(power)) {
    if base.trim() == "10" { return :decimal("{figures.trim()}e{power.trim()}") }
  }

  for word in Multiplier.all {
    figures = text.trim().strip_suffix(word.name) else continue
    return :decimal("{figures.trim()}e{word.power}")
  }

  :decimal(text)
}

// Numbers are worked out as whole numbers of parts, each of which is the least that an Amount can
// say. This many make 1.
const one = big.Integer.from_int(10).pow(max_exponent)

pub spec fn parts_of(amount: Amount) -> Int { big.power(10, amount.exponent + 60) * amount.digits }

spec fn parts_in(text: Str) -> Int? {
  number = try number_in(text)
  if number.digits == 0 { return 0 }
  if number.exponent < -60 { return none }
  big.power(10, number.exponent + 60) * number.digits
}

// The parts that a quantity stands for, or none if that isn't a whole number of them.
pub spec fn Quantity.worth(self) -> Int? {
  match self {
    :decimal(text) => parts_in(text)
    :fraction(whole, above, below) => {
      (top, bottom) = ((try parts_in(above)) * big.power(10, 60), try parts_in(below))
      if bottom <= 0 or top % bottom != 0 { return none }
      (try parts_in(whole)) + top / bottom
    }
  }
}

pub fn Quantity.amount(self) -> Amount {
  claim if succeeds { @worth() == parts_of(result) }

  if self is :decimal(text) { Amount.parse(text) } else { amount_of(@parts()) }
}

// Adds up whole feet and under twelve inches.
pub fn in_inches(feet: Quantity, inches: Quantity) -> Amount {
  claim if succeeds {
    feet.worth() is some(large)
      and inches.worth() is some(small)
      and parts_of(result) == 12 * large + small
      and large % big.power(10, 60) == 0
      and small < 12 * big.power(10, 60)
  }

  (large, small) = (feet.parts(), inches.parts())
  whole_feet = large.div_rem_floor(one) else panic("one isn't zero")
  if not whole_feet.remainder.is_zero() or small.compare(one.mul_int(12)) >= 0 {
    fail Problem.not_feet_and_inches
  }

  amount_of(large.mul_int(12).add(small))
}

fn Quantity.parts(self) -> big.Integer {
  claim if succeeds { @worth() == result.value() and result.value() >= 0 }
  claim never fails :long_name

  match self {
    :decimal(text) => decimal_parts(text)
    :fraction(whole, above, below) => fraction_parts(whole, above, below)
  }
}

// Unlike an Amount, this may be zero, as the inches in "5 ft 0 in" are.
fn decimal_parts(text: Str) -> big.Integer {
  claim if succeeds { parts_in(text) == result.value() and result.value() >= 0 }

  amount = Amount.parse(text) catch problem {
    if problem != :not_positive or text.has('-') { fail problem }
    return big.Integer.from_int(0)
  }

  big.Integer.from_int(10).pow(amount.exponent + max_exponent).mul_int(amount.digits)
}

fn fraction_parts(whole: Str, above: Str, below: Str) -> big.Integer {
  if [whole, above, below].any(text => text.has('.') or text.has('e')) { fail Problem.not_a_number }

  (units, top, bottom) = (decimal_parts(whole), decimal_parts(above), decimal_parts(below))
  division = top.mul(one).div_rem_floor(bottom) else fail Problem.inexact_fraction

  // "3 11/2" is likelier to be a slip than 8.5.
  if not units.is_zero() and top.compare(bottom) >= 0 { fail Problem.not_a_number }
  if not division.remainder.is_zero() { fail Problem.inexact_fraction }
  units.add(division.quotient)
}

// The Amount that has just this many parts.
fn amount_of(parts: big.Integer) -> Amount {
  claim if succeeds { parts_of(result) == parts.value() }
  claim never fails :long_name

  if parts.sign() <= 0 { fail Problem.not_positive }
  var rest = copy parts, exponent = -max_exponent

  // There are some sixty zeros to drop, and a long list is read again at each key.
  for zeros in [18, 5, 1] {
    invariant exponent >= -60 and big.power(10, exponent + 60) * rest.value() == parts.value()

    divisor = big.Integer.from_int(10).pow(zeros)
    loop {
      invariant exponent >= -60 and big.power(10, exponent + 60) * rest.value() == parts.value()

      division = rest.div_rem_floor(divisor) else panic("a power of ten isn't zero")
      if not division.remainder.is_zero() { break }
      proof powers_multiply(exponent + 60, zeros)
      (rest, exponent) = (division.quotient, exponent + zeros)
    }
  }

  figures = rest.to_int() else fail Problem.too_many_digits
  Amount {
    digits: Digits.of(figures) else fail Problem.too_many_digits,
    exponent: Exponent.of(exponent) else fail Problem.too_large,
  }
}

proof fn powers_multiply(first: Int, second: Int) {
  require first >= 0, second >= 0

  claim big.power(10, first + second) == big.power(10, first) * big.power(10, second)

  if second > 0 { powers_multiply(first, second - 1) }
}
