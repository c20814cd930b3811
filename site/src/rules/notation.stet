// Every size on the page is put into words here. A thing's own size depends on who else is on the
// ladder, so it comes from a Notation, which has a method for each place where it's shown. Any
// other length comes from `length_text`.
import ./height { Height }
import ./length { Length, Unit }
import ./shapes { Shape }
import ./systems { System, rounded }
import ./thing { Entry, Thing }
import ./wording { number_text, scientific }

// For the scale bar, a difference or the pea sentence, such as "60 cm", "1.97 ft" or "6 × 10⁻¹ m".
pub fn length_text(length: Length, system: System) -> Text {
  shown = rounded(length, system)
  number = if system == :scientific { scientific(shown.amount) } else { number_text(shown.amount) }
  with_unit(number, shown.unit)
}

fn with_unit(number: Str, unit: Unit) -> Text {
  if number == "1" and unit == :light_year { "1 light-year" } else { "{number} {unit.symbol}" }
}

data Extremes { shortest: Length, tallest: Length }

// `people` has the extremes of those who are given each height, by its number of inches.
pub type Notation { system: System, people: Map<Int, Extremes> }

pub fn Notation.new(system: System) -> Notation { Notation { system, people: Map() } }

// Takes account of more things whose sizes will be written.
pub fn Notation.including(take self, entries: [Entry]) -> Notation {
  if @system != :imperial { return self }
  for entry in entries {
    if entry.shape != :person { continue }
    length = entry.measure.length()
    height = Height.of(length) else continue
    edit alike =
      @people.get_or_insert(height.in_inches(), Extremes { shortest: length, tallest: length })
    if length.is_at_most(alike.shortest) { alike.shortest = length }
    if alike.tallest.is_at_most(length) { alike.tallest = length }
  }

  self
}

// For the scene and the card, such as "4 ft 7 in" or "1.4 m".
pub fn Notation.size_on_label(self, thing: Thing) -> Text { @size(thing.length, thing.entry.shape) }

// For the lists, where one of the class's things reads as it did in a pasted list's preview.
pub fn Notation.size_in_row(self, thing: Thing) -> Text {
  if thing.is_addition() { @size_in_preview(thing.entry) } else { @size_on_label(thing) }
}

// This adds what was typed, as in "1.4 m (55 in)", unless that's just what is shown.
pub fn Notation.size_in_preview(self, entry: Entry) -> Text {
  length = entry.measure.length()
  size = @size(length, entry.shape)
  typed = with_unit(entry.measure.amount.as_typed(), entry.measure.unit)
  is_as_typed = if @height(length, entry.shape) is some(height) {
    height.is_exact and entry.measure.unit is :foot | :inch
  } else {
    typed == size
  }

  if is_as_typed { size } else { "{size} ({typed})" }
}

fn Notation.size(self, length: Length, shape: Shape) -> Text {
  @height(length, shape)?.text() else length_text(length, @system)
}

// Returns none if the thing isn't given in feet and inches.
fn Notation.height(self, length: Length, shape: Shape) -> Height? {
  claim if @system == :imperial and shape == :person { result == Height.of(length) }
  claim result is none or (@system == :imperial and result == Height.of(length))

  if @system != :imperial { return none }
  height = try Height.of(length)
  if shape == :person or @is_misleading(length, height) { height } else { none }
}

// Whether a length in decimal feet would read as less than a shorter person, or more than a taller
// one. Those are far finer than an inch, so they can only pass someone who rounds to this `height`.
fn Notation.is_misleading(self, length: Length, height: Height) -> Bool {
  alike = @people.get(height.in_inches()) else return false
  (ours, theirs) = (rounded(length, :imperial).length(), height.length())
  (alike.shortest.is_less_than(length) and ours.is_less_than(theirs))
    or (length.is_less_than(alike.tallest) and theirs.is_less_than(ours))
}
