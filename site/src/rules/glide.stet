// A number that eases toward a goal, and can be given a new goal on the way without a jolt.

// `lag` is about how many seconds it trails by, and `usual_speed` is in rungs a second. One that
// `hurries` goes faster than that if it has far to go.
pub table Pace    | lag: F64 | usual_speed: F64 | hurries: Bool {
  quick           | 0.09     | 200.0            | true
  brisk           | 0.28     | 30.0             | true
  slow_unless_far | 0.5      | 4.0              | true
  always_slow     | 0.5      | 4.0              | false
}

// A trip that hurries aims to take this long. Slowing down at its end takes the rest of 5 seconds.
const seconds_allowed = 2.0

// `elapsed` is how many seconds it has had this goal for.
pub data Glide { value: F64, goal: F64, speed: F64 = 0.0, pace: Pace = :quick, elapsed: F64 = 0.0 }

pub fn Glide.new(value: F64) -> Glide { Glide { value, goal: value } }

pub fn Glide.toward(self, goal: F64, pace: Pace) -> Glide {
  Glide { ..self, goal, pace, elapsed: 0.0 }
}

pub fn Glide.is_moving(self) -> Bool { @value != @goal }

// This follows what's left of the trip, so it also makes up for a start in the wrong direction.
fn Glide.top_speed(self) -> F64 {
  if not @pace.hurries { return @pace.usual_speed }
  seconds_left = max(seconds_allowed - @elapsed, @pace.lag)
  max(@pace.usual_speed, (@goal - @value).abs() / seconds_left)
}

// This is the exact motion of a critically damped spring, so a slow frame can't upset it.
pub fn Glide.advance(edit self, seconds: F64) {
  stiffness = 2.0 / @pace.lag
  reach = @top_speed() * @pace.lag
  offset = (@value - @goal).clamp(-reach, reach)
  push = (@speed + stiffness * offset) * seconds
  decay = (-stiffness * seconds).exp()
  @value += (offset + push) * decay - offset
  @speed = (@speed - stiffness * push) * decay
  @elapsed += seconds
  if @value.is_near(@goal, 1e-4) { (@value, @speed) = (@goal, 0.0) }
}

test "a glide comes to rest at its goal, and doesn't pass it or race there" {
  pace = each(Pace.all)
  seconds = each(0.008, 0.25)
  var glide = Glide { value: 0.0, goal: 20.0, pace }, elapsed = 0.0
  while elapsed < 10.0 {
    glide.advance(seconds)
    elapsed += seconds
    expect 0.0 < glide.value <= 20.0
    if pace != :slow_unless_far { expect glide.speed <= pace.usual_speed }
  }

  expect not glide.is_moving()
}

// A browser's storage has no room for this many things.
type Rungs = Int where 1 <= it <= 50_000

test "a trip of any length glides to its goal in 5 seconds, and a short one isn't hurried" (
  rungs: Rungs,
) {
  pace = each(Pace.all.filter(known => known != :always_slow))
  seconds = each(0.02, 0.25)
  var glide = Glide(0.0).toward(F64(rungs), pace)
  for frame in 1..=(5.0 / seconds).round().to_int_clamped(low: 0, high: 250) {
    before = glide.value
    glide.advance(seconds)
    expect before <= glide.value <= glide.goal
    if frame == 1 and seconds < 0.1 { expect glide.value < 0.1 * glide.goal }
    if F64(rungs) <= pace.usual_speed { expect glide.speed <= pace.usual_speed }
  }

  expect glide.value.is_near(glide.goal, 0.5)
}

type Frames = Int where 0 <= it <= 50

test "so does one that starts in the middle of another" (
  first: Rungs,
  second: Rungs,
  frames: Frames,
) {
  var glide = Glide(25_000.0).toward(F64(first), each(Pace.all))
  for _ in 0..frames { glide.advance(0.1) }
  glide = glide.toward(F64(second), each(Pace.all.filter(known => known != :always_slow)))
  for _ in 0..50 { glide.advance(0.1) }
  expect glide.value.is_near(glide.goal, 0.5)
}
