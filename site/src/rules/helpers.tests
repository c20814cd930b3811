import ./amount { Amount }
import ./length { Length, Measure, Unit }
import ./thing { Entry, Thing }

pub fn measure(number: Str, unit: Unit) -> Measure {
  Measure { amount: Amount.parse(number), unit }
}

pub fn length_of(number: Str, unit: Unit) -> Length { measure(number, unit).length() }

// An entry that no link has reordered.
pub fn numbered(number: Int, entry: Entry) -> Thing { Thing.addition(number, entry, number) }
