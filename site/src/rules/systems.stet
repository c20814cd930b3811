// The systems that sizes are shown in, and how a length is rounded in each.
import ./amount { Amount }
import ./length { Length, Measure, Unit }
import ./ratio { Ratio }

pub table System | label: Str {
  metric         | "Metric"
  imperial       | "Feet and miles"
  scientific     | "Powers of ten"
}

// A unit is used from 10^power of it, up to where the next band starts.
data Band { unit: Unit, power: amount.Exponent = 0 }

const metric_bands: List<Band> = [
  Band { unit: :femtometer },
  Band { unit: :picometer },
  Band { unit: :nanometer },
  Band { unit: :micrometer },
  Band { unit: :millimeter, power: -1 },
  Band { unit: :centimeter },
  Band { unit: :meter },
  Band { unit: :kilometer },
  Band { unit: :light_year, power: -1 },
]

const imperial_bands: List<Band> = [
  Band { unit: :inch },
  Band { unit: :foot },
  Band { unit: :mile },
  Band { unit: :light_year, power: -1 },
]

// A length to three figures, in the unit that suits it.
pub fn rounded(length: Length, system: System) -> Measure {
  match system {
    :metric => in_best_band(length, metric_bands)
    :imperial => in_best_band(length, imperial_bands)
    :scientific => in_unit(length, :meter)
  }
}

fn in_best_band(length: Length, bands: [Band]) -> Measure {
  index = bands.find_last_where(band => band.start().length().is_at_most(length)) else 0
  shown = in_unit(length, bands[index].unit)

  // Rounding up mustn't pass the start of the next band, or a smaller thing would read as larger.
  if bands.get(index + 1) is some(next) and next.start().length().is_at_most(shown.length()) {
    return next.start()
  }

  shown
}

fn Band.start(self) -> Measure {
  Measure { amount: Amount { digits: 1, exponent: @power }, unit: @unit }
}

fn in_unit(length: Length, unit: Unit) -> Measure {
  Measure { amount: Ratio(length, unit.length()).amount(), unit }
}

// Cuts a length down to 1, 2 or 5 times a power of ten, in the unit that it would be shown in.
pub fn round_down(length: Length, system: System) -> Length {
  shown = rounded(length, system)
  first_digit = "{shown.amount.digits}"[0]
  digits = if first_digit >= '5' { 5 } else if first_digit >= '2' { 2 } else { 1 }
  Measure { ..shown, amount: Amount { digits, exponent: shown.amount.magnitude() } }.length()
}
