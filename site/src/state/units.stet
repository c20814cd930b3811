// The units that sizes are shown in. Nothing that orders or places a thing reads this.
import json { Json }
import storage
import ../rules/notation { Notation }
import ../rules/systems { System }
import ./classroom

data Choice { system: System = :metric }
Choice is Json

live saved = storage.slot("units", Choice {})

pub live system = @saved.value.system

// An example counts even while it's left out, so that a paste can't change what its preview said.
pub live notation = Notation(@system)
  .including(classroom.built_in.rungs.map(example => example.entry))
  .including(classroom.entries)

pub fn choose(chosen: System) { @saved.set(Choice { system: chosen }) }
