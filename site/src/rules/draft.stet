// An entry while it's being typed.
import unicode
import ./amount { Amount }
import ./length { Measure, Unit }
import ./numeral { number_in }
import ./offers { suggested_shape, usual_color }
import ./problem { Problem }
import ./shapes { Color, Shape }
import ./size { read_size }
import ./thing { Entry, Name, bottom, is_in_reach, max_name_length, top }

// `size` may have its own unit, as in "4 ft 7 in", and `unit` serves if it doesn't. Until a shape
// or a color is picked, it follows the name.
pub data Draft {
  name: Text = "",
  size: Text = "",
  unit: Unit = :centimeter,
  picked_shape: Shape? = none,
  picked_color: Color? = none,
}

pub fn Draft.shape(self) -> Shape { @picked_shape else suggested_shape(@name) }

pub fn Draft.color(self) -> Color { @picked_color else usual_color(@shape()) }

pub fn Draft.of(entry: Entry) -> Draft {
  Draft {
    name: entry.name,
    size: entry.measure.amount.as_typed(),
    unit: entry.measure.unit,
    picked_shape: entry.shape,
    picked_color: entry.color,
  }
}

pub fn Draft.measure(self) -> Measure {
  claim succeeds == (read_size(@size, @unit) returns typed and is_in_reach(typed.length()))
  claim if succeeds { result == read_size(@size, @unit) }

  // A plain number is just that many of the chosen unit, and is accepted if that's on the ladder.
  claim if Amount.parse(@size) returns typed {
    succeeds == is_in_reach(Measure { amount: typed, unit: @unit }.length())
      and if succeeds {
        number_in(@size) == result.amount.number() and result.unit == @unit
      }
  }

  measure = read_size(@size, @unit)
  if not bottom().is_at_most(measure.length()) { fail Problem.too_small }
  if not measure.length().is_at_most(top()) { fail Problem.too_large }
  measure
}

pub fn Draft.entry(self) -> Entry {
  spec given = unicode.trim(@name)
  spec is_too_long = given.char_count() > max_name_length

  claim succeeds == (not given.is_blank() and not is_too_long and @measure() succeeds)
  claim if fails Problem.long_name { is_too_long }
  claim if succeeds { result.name == given and result.measure == @measure() }
  claim if succeeds and @picked_shape is some(picked) { result.shape == picked }

  trimmed = unicode.trim(@name)
  if trimmed.is_blank() { fail Problem.no_name }
  name = Name.of(trimmed) else fail Problem.long_name
  Entry { name, measure: @measure(), shape: @shape(), color: @color() }
}
