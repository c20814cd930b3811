// The units that sizes are shown in. Nothing that orders or places a thing reads this.
import json { Json }
import storage
import ../rules/length { Length }
import ../rules/wording { System, size_text }

data Choice { system: System = :metric }
Choice is Json

live saved = storage.slot("units", Choice {})

pub live system = @saved.value.system

pub fn choose(chosen: System) { @saved.set(Choice { system: chosen }) }

pub fn text(length: Length) -> Text { size_text(length, @system) }
