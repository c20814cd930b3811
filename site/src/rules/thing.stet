// The things that stand on the ladder, and the sizes that it has room for.
import big
import json { Json }
import ./length { Length, Measure, Unit }
import ./shapes { Color, Shape }

// The ladder runs from 10^-15 to 10^25 meters.
pub const lowest_power = -15
pub const highest_power = 25

claim highest_power - lowest_power == 40

// A femtometer is 10^60 ticks.
pub fn bottom() -> Length {
  claim result.value() == big.power(10, 60)

  Unit.meter.length(power: lowest_power)
}

pub fn top() -> Length {
  claim result.value() == big.power(10, 60 + 40)

  Unit.meter.length(power: highest_power)
}

pub fn is_in_reach(length: Length) -> Bool {
  bottom().is_at_most(length) and length.is_at_most(top())
}

pub const max_name_length = 40

pub type Name = Text where not it.is_blank() and it.char_count() <= max_name_length

// What a teacher types in.
pub data Entry { name: Name, measure: Measure, shape: Shape, color: Color }
  where is_in_reach(measure.length())

pub Entry is Json

pub type Id = example(Int) | addition(Int)

pub type Thing {
  pub readonly id: Id,
  pub readonly entry: Entry,
  pub readonly length: Length,
  pub readonly fact: Text,
  // Among entries of one size, the lowest is the oldest. An example has none.
  pub readonly rank: Int?,
}
  claim (@rank is none) == (@id is :example(_))
  claim @length.value() == @entry.measure.value()
  claim is_in_reach(@length)

pub fn Thing.example(index: Int, take entry: Entry, fact: Str) -> Thing {
  length = entry.measure.length()
  Thing { id: :example(index), entry, length, fact, rank: none }
}

pub fn Thing.addition(number: Int, take entry: Entry, rank: Int) -> Thing {
  length = entry.measure.length()
  Thing { id: :addition(number), entry, length, fact: "", rank }
}

pub fn Thing.is_addition(self) -> Bool { @id is :addition(_) }

// Smaller things stand first. Among those of one size, the oldest entry does, and examples are
// last.
pub fn Thing.may_precede(self, other: Thing) -> Bool {
  if not other.length.is_at_most(@length) { return true }
  if not @length.is_at_most(other.length) { return false }
  theirs = other.rank else return true
  @rank is some(ours) and ours <= theirs
}
