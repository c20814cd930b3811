// A number that eases toward a goal, and can be given a new goal on the way without a jolt.

// `lag` is about how many seconds it trails by, and `top_speed` is in rungs a second.
pub table Pace | lag: F64 | top_speed: F64 {
  quick        | 0.09     | 200.0
  brisk        | 0.28     | 30.0
  stately      | 0.5      | 4.0
}

pub data Glide { value: F64, goal: F64, speed: F64 = 0.0, pace: Pace = :quick }

pub fn Glide.new(value: F64) -> Glide { Glide { value, goal: value } }

pub fn Glide.is_moving(self) -> Bool { @value != @goal }

// This is the exact motion of a critically damped spring, so a slow frame can't upset it.
pub fn Glide.advance(edit self, seconds: F64) {
  stiffness = 2.0 / @pace.lag
  reach = @pace.top_speed * @pace.lag
  offset = (@value - @goal).clamp(-reach, reach)
  push = (@speed + stiffness * offset) * seconds
  decay = (-stiffness * seconds).exp()
  @value += (offset + push) * decay - offset
  @speed = (@speed - stiffness * push) * decay
  if @value.is_near(@goal, 1e-4) { (@value, @speed) = (@goal, 0.0) }
}

test "a glide comes to rest at its goal, and doesn't pass it or race there" {
  pace = each(Pace.all)
  seconds = each(0.008, 0.25)
  var glide = Glide { value: 0.0, goal: 20.0, pace }, elapsed = 0.0
  while elapsed < 10.0 {
    glide.advance(seconds)
    elapsed += seconds
    expect 0.0 < glide.value <= 20.0 and glide.speed <= pace.top_speed
  }

  expect not glide.is_moving()
}
