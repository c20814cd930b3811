// How a thing's own size is written. A scale bar or a difference just uses `size_text`.
import ./height { Height }
import ./length { Length }
import ./shapes { Shape }
import ./thing { Entry }
import ./wording { System, measure_text, rounded, size_text }

data Extremes { shortest: Length, tallest: Length }

// `people` has the extremes of those who are given each height, by its number of inches.
pub type Notation { system: System, people: Map<Int, Extremes> }

pub fn Notation.new(system: System) -> Notation { Notation { system, people: Map() } }

// Takes account of more things whose sizes will be written.
pub fn Notation.including(take self, entries: [Entry]) -> Notation {
  if @system != :imperial { return self }
  for entry in entries {
    if entry.shape != :person { continue }
    length = entry.measure.length()
    height = Height.of(length) else continue
    edit alike =
      @people.get_or_insert(height.in_inches(), Extremes { shortest: length, tallest: length })
    if length.is_at_most(alike.shortest) { alike.shortest = length }
    if alike.tallest.is_at_most(length) { alike.tallest = length }
  }

  self
}

// Returns none if the thing isn't given in feet and inches.
fn Notation.height(self, length: Length, shape: Shape) -> Height? {
  claim if @system == :imperial and shape == :person { result == Height.of(length) }
  claim result is none or (@system == :imperial and result == Height.of(length))

  if @system != :imperial { return none }
  height = try Height.of(length)
  if shape == :person or @is_misleading(length, height) { height } else { none }
}

// Whether a length in decimal feet would read as less than a shorter person, or more than a taller
// one. Those are far finer than an inch, so they can only pass someone who rounds to this `height`.
fn Notation.is_misleading(self, length: Length, height: Height) -> Bool {
  alike = @people.get(height.in_inches()) else return false
  (ours, theirs) = (rounded(length, :imperial).length(), height.length())
  (alike.shortest.is_less_than(length) and ours.is_less_than(theirs))
    or (length.is_less_than(alike.tallest) and theirs.is_less_than(ours))
}

// Such as "4 ft 7 in" or "1.4 m".
pub fn Notation.text(self, length: Length, shape: Shape) -> Text {
  @height(length, shape)?.text() else size_text(length, @system)
}

// Such as "1.4 m (55 in)", or just "75 cm" or "4 ft 7 in" if that's what was typed.
pub fn Notation.text_with_typed(self, entry: Entry) -> Text {
  (length, typed) = (entry.measure.length(), measure_text(entry.measure))
  size = @text(length, entry.shape)
  is_as_typed = if @height(length, entry.shape) is some(height) {
    height.is_exact and entry.measure.unit is :foot | :inch
  } else {
    typed == size
  }

  if is_as_typed { size } else { "{size} ({typed})" }
}
