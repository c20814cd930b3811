// The units that sizes are shown in. Nothing that orders or places a thing reads this.
import json { Json }
import storage
import ../rules/length { Length, Measure }
import ../rules/wording { System, measure_text, size_text }

data Choice { system: System = :metric }
Choice is Json

live saved = storage.slot("units", Choice {})

pub live system = @saved.value.system

pub fn choose(chosen: System) { @saved.set(Choice { system: chosen }) }

pub fn text(length: Length) -> Text { size_text(length, @system) }

// Such as "1.4 m (55 in)", or just "75 cm" if that's how it was typed.
pub fn text_with_typed(measure: Measure) -> Text {
  (size, typed) = (text(measure.length()), measure_text(measure))
  if typed == size { size } else { "{size} ({typed})" }
}
