// Where the camera is on the ladder. A comparison leaves that alone.
import ../rules/glide { Glide }
import ../rules/lineup { line_up, position_of }
import ../rules/thing { Id }
import ./classroom

// The camera's position, in rungs from the bottom. It starts at about the size of a pet.
pub var travel = Glide(position_of(line_up(classroom.ladder.rungs), -0.2).round())

// The ladder that `travel` counts rungs on.
var climbed = classroom.ladder

live goal_rung = @travel.goal.round().to_int_clamped(low: 0, high: @climbed.rungs.size - 1)

// The thing that the camera is at, or is on its way to.
pub live destination = @climbed.rungs[@goal_rung]

pub fn set_travel(glide: Glide) { @travel = glide }

pub fn advance(seconds: F64) { @travel.advance(seconds) }

// Whether the camera is on the stretch from one thing to the other, or within a rung of it.
pub fn is_between(one: Id, other: Id) -> Bool {
  (some(from), some(to)) = (@climbed.rung_of(one), @climbed.rung_of(other)) else return false
  F64(min(from, to)) - 1.0 <= @travel.value <= F64(max(from, to)) + 1.0
}

// When rungs come or go, the camera stays with the thing that it was on, or else near its size.
pub fn keep_place() {
  shift = F64(classroom.ladder.rung_near(@destination) - @goal_rung)
  last = F64(classroom.ladder.rungs.size - 1)
  @travel.value = (@travel.value + shift).clamp(0.0, last)
  @travel.goal = (@travel.goal + shift).clamp(0.0, last)
  @climbed = classroom.ladder
}

task follow_changes {
  restart on classroom.ladder

  keep_place()
}
