// At a stop of the tour, the camera pulls back from a close-up to take in the next thing too.
import ../rules/glide { Glide }
import ../rules/thing { Id }
import ./classroom
import ./climb
import ./motion { aimed }

// This runs from the close-up, at 0, to the view of both, at 1.
pub var widening = Glide(0.0)
var pulled_from = 0

// The rung that it has pulled back from, once that shows, if there's another above it.
pub live rung: Int? = if @widening.value > 0.01 and @pulled_from + 1 < classroom.ladder.rungs.size {
  @pulled_from
} else {
  none
}

// This does nothing if the person has since gone somewhere else.
pub fn start(id: Id) {
  from = classroom.ladder.rung_of(id) else return
  if climb.travel.goal != F64(from) { return }
  (@pulled_from, @widening) = (from, aimed(@widening, 1.0, :slow_unless_far))
}

pub fn close_in() { @widening = aimed(@widening, 0.0, :brisk) }

pub fn advance(seconds: F64) { @widening.advance(seconds) }

// Once rungs have come or gone, `pulled_from` may be some other thing's.
task end_on_change {
  restart on classroom.ladder

  @widening = Glide(0.0)
}
