// How much larger one thing is than another, where a count would only say "about 1.01".
import ./length { Length }
import ./notation { length_text }
import ./systems { System }
import ./thing { Thing }

// Returns none unless `whole` is larger than `part`, but less than 1.5 times its size.
pub fn difference(part: Length, whole: Length) -> Length? {
  claim (result is not none)
    == (part.value() < whole.value() and 2 * whole.value() < 3 * part.value())
  claim if result is some(extra) { part.value() + extra.value() == whole.value() }

  if whole.is_at_most(part) { return none }
  if whole.ticks.mul_int(2).compare(part.ticks.mul_int(3)) >= 0 { return none }
  whole.minus(part)
}

// Such as "Ben is 11 cm taller."
pub fn difference_text(part: Thing, whole: Thing, system: System) -> Text? {
  extra = try difference(part.length, whole.length)
  word = if part.entry.shape.is_tall() and whole.entry.shape.is_tall() {
    "taller"
  } else {
    "bigger"
  }

  "{whole.entry.name} is {length_text(extra, system)} {word}."
}
