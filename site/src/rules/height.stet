// A length in feet and inches, as people give their heights.
import ./amount { Amount }
import ./length { Length, Measure, Unit }

// `is_exact` says that nothing was lost in rounding.
pub data Height { feet: Int, inches: Int, is_exact: Bool }

const inch = Unit.inch.length()
const least = Measure { amount: Amount { digits: 3, exponent: 0 }, unit: :foot }.length()
const most = Measure { amount: Amount { digits: 8, exponent: 0 }, unit: :foot }.length()

// Rounds to the nearest inch. Returns none unless the length is from 3 ft to 8 ft.
pub fn Height.of(length: Length) -> Height? {
  if not least.is_at_most(length) or not length.is_at_most(most) { return none }
  rounded = length.ticks.div_rounded(inch.ticks, :half_up) else panic("an inch isn't zero")
  total = rounded.to_int() else panic("it's at most 96 inches")
  is_exact = inch.ticks.mul_int(total).compare(length.ticks) == 0
  Height { feet: total / 12, inches: total % 12, is_exact }
}

pub fn Height.in_inches(self) -> Int { 12 * @feet + @inches }

// The length that it says, after rounding.
pub fn Height.length(self) -> Length {
  Measure { amount: Amount { digits: @in_inches(), exponent: 0 }, unit: :inch }.length()
}

// Such as "4 ft 7 in" or "5 ft".
pub fn Height.text(self) -> Text {
  if @inches == 0 { "{@feet} ft" } else { "{@feet} ft {@inches} in" }
}
