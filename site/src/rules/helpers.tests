import ./amount { Amount }
import ./length { Length, Measure, Unit }

pub fn measure(number: Str, unit: Unit) -> Measure {
  Measure { amount: Amount.parse(number), unit }
}

pub fn length_of(number: Str, unit: Unit) -> Length { measure(number, unit).length() }
