// Which card is shown with the scene. The list and the keys follow it.
import ../rules/thing { Thing }
import ../rules/tour { Stop }
import ./climb
import ./comparison { Pair }
import ./guide
import ./scene

pub type Card = side_by_side(Pair) | tour_stop(Stop) | in_view(thing: Thing, next: Thing?)

pub live shown: Card = if comparison.pair is some(pair) {
  :side_by_side(pair)
} else if guide.shown_stop is some(stop) {
  :tour_stop(stop)
} else {
  :in_view(scene.things[scene.nearest], scene.things.get(scene.nearest + 1))
}

// The thing in its heading.
pub live named = match @shown {
  :side_by_side(pair) => pair.part
  :tour_stop(stop) => stop.thing
  :in_view(thing, _) => thing
}

// On a trip, it names each thing that's passed. This is the last of them.
pub live last_named = if @shown is :side_by_side(pair) {
  pair.part.id
} else {
  climb.destination.id
}
