// Puts lengths and counts into words.
import ./amount { Amount }
import ./length { Length, Measure, Unit }
import ./ratio { Ratio }

pub table System | label: Str {
  metric         | "Metric"
  imperial       | "Feet and miles"
  scientific     | "Powers of ten"
}

// A unit is used from 10^power of it, up to where the next band starts.
data Band { unit: Unit, power: amount.Exponent = 0 }

const metric_bands: List<Band> = [
  Band { unit: :femtometer },
  Band { unit: :picometer },
  Band { unit: :nanometer },
  Band { unit: :micrometer },
  Band { unit: :millimeter, power: -1 },
  Band { unit: :centimeter },
  Band { unit: :meter },
  Band { unit: :kilometer },
  Band { unit: :light_year, power: -1 },
]

const imperial_bands: List<Band> = [
  Band { unit: :inch },
  Band { unit: :foot },
  Band { unit: :mile },
  Band { unit: :light_year, power: -1 },
]

const large_numbers: List<Text> = ["million", "billion", "trillion", "quadrillion"]
const raised_digits: List<Text> = ["⁰", "¹", "²", "³", "⁴", "⁵", "⁶", "⁷", "⁸", "⁹"]

// A length to three figures, in the unit that suits it.
pub fn rounded(length: Length, system: System) -> Measure {
  match system {
    :metric => in_best_band(length, metric_bands)
    :imperial => in_best_band(length, imperial_bands)
    :scientific => in_unit(length, :meter)
  }
}

fn in_best_band(length: Length, bands: [Band]) -> Measure {
  index = bands.find_last_where(band => band.start().length().is_at_most(length)) else 0
  shown = in_unit(length, bands[index].unit)

  // Rounding up mustn't pass the start of the next band, or a smaller thing would read as larger.
  if bands.get(index + 1) is some(next) and next.start().length().is_at_most(shown.length()) {
    return next.start()
  }

  shown
}

fn Band.start(self) -> Measure {
  Measure { amount: Amount { digits: 1, exponent: @power }, unit: @unit }
}

fn in_unit(length: Length, unit: Unit) -> Measure {
  Measure { amount: Ratio(length, unit.length()).amount(), unit }
}

// Cuts a length down to 1, 2 or 5 times a power of ten, in the unit that it would be shown in.
pub fn round_down(length: Length, system: System) -> Length {
  shown = rounded(length, system)
  first_digit = "{shown.amount.digits}"[0]
  digits = if first_digit >= '5' { 5 } else if first_digit >= '2' { 2 } else { 1 }
  Measure { ..shown, amount: Amount { digits, exponent: shown.amount.magnitude() } }.length()
}

// Such as "60 cm", "1.97 ft" or "6 × 10⁻¹ m".
pub fn size_text(length: Length, system: System) -> Text {
  shown = rounded(length, system)
  number = if system == :scientific { scientific(shown.amount) } else { number_text(shown.amount) }
  with_unit(number, shown.unit)
}

// A size just as it was given, with nothing rounded.
pub fn measure_text(measure: Measure) -> Text { with_unit(measure.amount.as_typed(), measure.unit) }

fn with_unit(number: Str, unit: Unit) -> Text {
  if number == "1" and unit == :light_year { "1 light-year" } else { "{number} {unit.symbol}" }
}

// Such as "100" or "about 2.83", which says whether the count was rounded.
pub fn count_text(count: Ratio) -> Text {
  number = number_text(count.amount())
  if count.is_exact { number } else { "about {number}" }
}

fn number_text(number: Amount) -> Text {
  thousands = number.magnitude() / 3
  match number.magnitude() {
    -4..=5 => number.in_full()
    6..=17 => "{number.in_full(power: 3 * thousands)} {large_numbers[thousands - 2]}"
    else => scientific(number)
  }
}

fn scientific(number: Amount) -> Text {
  "{number.in_full(power: number.magnitude())} × {power_text(number.magnitude())}"
}

// Such as "10⁻¹⁵".
pub fn power_text(power: Int) -> Text {
  var text = if power < 0 { "10⁻" } else { "10" }
  for digit in "{power.abs()}".bytes { text.add(raised_digits[digit - '0']) }
  text
}
