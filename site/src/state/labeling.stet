// The labels that are in the scene now.
import ../rules/labels { place_labels }
import ../rules/thing { Thing }
import ./comparison
import ./scene
import ./units

// Text isn't measured, so these widths are generous. They're in pixels.
const name_letter_width = 8.2
const size_letter_width = 6.6
const excuse_width = 115.0

pub data LabelText { name: Text, size: Text }

live most_letters = if scene.viewport.width < 600.0 { 16 } else { 30 }

// What the label of each of the scene's things says.
pub live texts = scene.things.map(thing => text_of(thing))
live widths = @texts.map(text => text.width())

pub live placed = place_labels(
  scene.bounds,
  @widths,
  scene.viewport.width,
  scene.focus,
  labels_all: comparison.is_on,
)

fn text_of(thing: Thing) -> LabelText {
  var name = ""
  for letter in thing.entry.name.chars {
    if name.char_count() == @most_letters {
      name.add("…")
      break
    }

    name.push_char(letter)
  }

  LabelText { name, size: units.notation.size_on_label(thing) }
}

// In a comparison, an excuse may take the place of the size.
fn LabelText.width(self) -> F64 {
  width = max(
    name_letter_width * F64(@name.char_count() + 2),
    size_letter_width * F64(@size.char_count() + 2),
  )
  if comparison.is_on { max(width, excuse_width) } else { width }
}
