// What the camera sees, and how a person moves it. A comparison has the scene to itself, and
// otherwise it's the whole ladder. Only `things`, `sight` and `set_travel` ask which.
import ../rules/camera { Bounds, Camera, Viewport, along, close_up, usual_viewport, wide_shot }
import ../rules/glide { Glide, Pace }
import ../rules/lineup { line_up, position_of, power_at }
import ../rules/thing { Id, Thing }
import ./classroom
import ./climb
import ./comparison { Pair }
import ./motion { aimed }
import ./pull_back

// Anything smaller than this many pixels can't be seen, and a browser can't draw anything larger.
pub const least_drawn = 0.3
pub const most_drawn = 100_000.0

pub var viewport = usual_viewport

pub live things: List<Thing> = if comparison.pair is some(pair) {
  [pair.part, pair.whole]
} else {
  classroom.ladder.rungs
}

live places = line_up(@things)
live close_ups = @places.map(place => close_up(place, @viewport))

live wide_shots = List.filled_by(
  @places.size,
  i => wide_shot(@places[i], @places[min(i + 1, @places.size - 1)], @viewport),
)

// Copies of one of `things` are being laid along another. `shown` is the share of them that's down.
pub data Laying { part: Int, whole: Int, shown: F64 }

// How the camera stands among `things`. `travel` counts steps, of which a rung may have several.
data Sight { travel: Glide, steps_per_rung: F64, lens: Camera, focus: F64, laying: Laying? }

live sight = if comparison.pair is some(pair) { sight_of_pair(pair) } else { sight_of_ladder() }

fn sight_of_ladder() -> Sight {
  (at, widening) = (climb.travel.value, pull_back.widening.value)
  Sight {
    travel: climb.travel,
    steps_per_rung: 1.0,
    lens: along(@close_ups, at).toward(along(@wide_shots, at), widening),
    focus: at,
    laying: pull_back.rung.map(rung => Laying { part: rung, whole: rung + 1, shown: widening }),
  }
}

// The part is in focus all the way, since it's the one whose label could be crowded out.
fn sight_of_pair(pair: Pair) -> Sight {
  (part, whole) = (0, 1)
  Sight {
    travel: comparison.travel,
    steps_per_rung: pair.steps,
    lens: along([@close_ups[part], @wide_shots[part]], comparison.travel.value / pair.steps),
    focus: F64(part),
    laying: Laying { part, whole, shown: 1.0 },
  }
}

live travel = @sight.travel
live steps_per_rung = @sight.steps_per_rung
live position = @travel.value / @steps_per_rung

pub live lens = @sight.lens
pub live laying = @sight.laying

// The index of the thing whose label comes first, or a number between two while the camera moves.
pub live focus = @sight.focus

pub live has_arrived = @travel.value.is_near(@travel.goal, 0.05)
pub live power = power_at(@places, @position)
pub live nearest = @position.round().to_int_clamped(low: 0, high: @things.size - 1)

// Where each of `things` is on the screen.
pub live bounds = @places.map(place => @lens.project(place, @viewport))

pub fn is_in_view(box: Bounds) -> Bool {
  least_drawn <= box.size <= most_drawn and box.right >= 0.0 and box.left <= @viewport.width
}

pub fn resize(measured: Viewport) { @viewport = measured }

fn set_travel(glide: Glide) {
  if comparison.is_on {
    comparison.set_travel(glide)
  } else {
    climb.set_travel(glide)
    pull_back.close_in()
  }
}

fn glide_to(rung: F64, pace: Pace) {
  set_travel(aimed(@travel, rung.clamp(0.0, F64(@things.size - 1)) * @steps_per_rung, pace))
}

pub fn move_by(steps: F64) {
  // Turns of the wheel add up, but the first one calls off a longer trip.
  from = if @travel.pace == :quick { @travel.goal } else { @travel.value }
  glide_to((from + steps) / @steps_per_rung, :quick)
}

pub fn step(rungs: Int) {
  glide_to((@travel.goal / @steps_per_rung).round() + F64(rungs), :brisk)
}

// On a phone, the card and the list are below the scene.
pub fn scroll_into_view() { Window.scroll_into_view("stage") }

pub fn compare(one: Id, other: Id) {
  scroll_into_view()
  comparison.start(one, other)
}

pub fn visit(id: Id) {
  scroll_into_view()
  travel_to(id, :brisk)
}

pub fn travel_to(id: Id, pace: Pace) {
  comparison.stop()

  // The thing may only just have been saved, and the climb's task hasn't yet heard of that.
  climb.keep_place()
  look_at(id, pace: pace)
}

// Goes to a thing in the scene as it is, even if that's a comparison.
pub fn look_at(id: Id, pace: Pace = :brisk) {
  if @things.find_where(thing => thing.id == id) is some(rung) { glide_to(F64(rung), pace) }
}

pub fn jump_to_power(wanted: F64) {
  set_travel(Glide(position_of(@places, wanted) * @steps_per_rung))
}

task animate {
  run while climb.travel.is_moving()
    or comparison.travel.is_moving()
    or pull_back.widening.is_moving()

  var last_frame = await Window.next_frame()
  loop {
    now = await Window.next_frame()
    seconds = min(now - last_frame, 250.0) / 1000.0
    climb.advance(seconds)
    comparison.advance(seconds)
    pull_back.advance(seconds)
    last_frame = now
  }
}
