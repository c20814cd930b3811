// A length in feet and inches, as people give their heights.
import big
import ./amount { Amount }
import ./length { Length, Measure, Unit }

// `is_exact` says that nothing was lost in rounding.
pub data Height { feet: Int, inches: Int, is_exact: Bool }

// An inch is 254 × 10^11 femtometers, and each of those is 10^60 ticks.
spec fn ticks_in(inches: Int) -> Int { inches * 254 * big.power(10, 71) }

spec fn Height.value(self) -> Int { ticks_in(12 * @feet + @inches) }

const inch = Unit.inch.length()
const least = Measure { amount: Amount { digits: 3, exponent: 0 }, unit: :foot }.length()
const most = Measure { amount: Amount { digits: 8, exponent: 0 }, unit: :foot }.length()

// Rounds to the nearest inch. Returns none unless the length is from 3 ft to 8 ft.
pub fn Height.of(length: Length) -> Height? {
  claim (result is not none) == (ticks_in(36) <= length.value() <= ticks_in(96))

  // It's never more than half an inch out, and is only that far out when it has been rounded up.
  claim if result is some(height) {
    -ticks_in(1) < 2 * (height.value() - length.value()) <= ticks_in(1)
  }

  claim if result is some(height) { 3 <= height.feet <= 8 and 0 <= height.inches < 12 }
  claim if result is some(height) { height.is_exact == (height.value() == length.value()) }

  if not least.is_at_most(length) or not length.is_at_most(most) { return none }
  rounded = length.ticks.div_rounded(inch.ticks, :half_up) else panic("an inch isn't zero")
  total = rounded.to_int() else panic("it's at most 96 inches")
  is_exact = inch.ticks.mul_int(total).compare(length.ticks) == 0
  Height { feet: total / 12, inches: total % 12, is_exact }
}

// Nobody is given a greater height than someone who's as tall or taller.
pub proof fn heights_keep_order(shorter: Length, taller: Length) {
  require shorter.value() <= taller.value()

  claim if Height.of(shorter) is some(low) and Height.of(taller) is some(high) {
    (low.feet, low.inches) <= (high.feet, high.inches)
  }
}

pub fn Height.in_inches(self) -> Int { 12 * @feet + @inches }

// The length that it says, after rounding.
pub fn Height.length(self) -> Length {
  Measure { amount: Amount { digits: @in_inches(), exponent: 0 }, unit: :inch }.length()
}

// Such as "4 ft 7 in" or "5 ft".
pub fn Height.text(self) -> Text {
  if @inches == 0 { "{@feet} ft" } else { "{@feet} ft {@inches} in" }
}
