// Puts numbers and counts into words.
import ./amount { Amount }
import ./ratio { Ratio }

const large_numbers: List<Text> = ["million", "billion", "trillion", "quadrillion"]
const raised_digits: List<Text> = ["⁰", "¹", "²", "³", "⁴", "⁵", "⁶", "⁷", "⁸", "⁹"]

// Such as "100" or "about 2.83", which says whether the count was rounded.
pub fn count_text(count: Ratio) -> Text {
  number = number_text(count.amount())
  if count.is_exact { number } else { "about {number}" }
}

// Such as "1,200" or "21.2 million".
pub fn number_text(number: Amount) -> Text {
  thousands = number.magnitude() / 3
  match number.magnitude() {
    -4..=5 => number.in_full()
    6..=17 => "{number.in_full(power: 3 * thousands)} {large_numbers[thousands - 2]}"
    else => scientific(number)
  }
}

// Such as "1.7 × 10⁻¹⁵".
pub fn scientific(number: Amount) -> Text {
  "{number.in_full(power: number.magnitude())} × {power_text(number.magnitude())}"
}

// Such as "10⁻¹⁵".
pub fn power_text(power: Int) -> Text {
  var text = if power < 0 { "10⁻" } else { "10" }
  for digit in "{power.abs()}".bytes { text.add(raised_digits[digit - '0']) }
  text
}
