// The two things that stand side by side, if any do.
import ../rules/glide { Glide }
import ../rules/thing { Id, Thing }
import ./classroom
import ./motion { aimed }

// `part` is the smaller, or the first on the ladder if they're of one size. The zoom from it to
// `whole` has a step for each power of ten, so that it goes at the usual rate.
pub data Pair { part: Thing, whole: Thing, steps: F64 }

var chosen: List<Id> = []

// The camera's position, in steps from a close-up of the part to a view of both.
pub var travel = Glide(0.0)

pub live pair = pair_among(classroom.ladder.rungs, @chosen)
pub live is_on = @pair is not none

fn pair_among(rungs: [Thing], ids: [Id]) -> Pair? {
  [part, whole] = rungs.filter(thing => ids.has(thing.id)) else return none
  Pair { part, whole, steps: max(1.0, (whole.length.meters() / part.length.meters()).log10()) }
}

pub fn start(one: Id, other: Id) {
  (@chosen, @travel) = ([one, other], Glide(0.0))
  if @pair is some(pair) { @travel = aimed(@travel, pair.steps, :slow_unless_far) }
}

pub fn stop() { @chosen = [] }

pub fn set_travel(glide: Glide) { @travel = glide }

pub fn advance(seconds: F64) { @travel.advance(seconds) }

// If one of the two leaves the ladder, both are forgotten. Otherwise an Undo would bring the
// comparison back along with the thing.
task forget_broken_pair {
  restart on classroom.ladder

  if not @is_on { @chosen = [] }
}
