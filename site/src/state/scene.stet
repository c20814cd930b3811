// Where the camera is, and what it sees.
import ../rules/camera { Bounds, Viewport, along, close_up, usual_viewport, wide_shot }
import ../rules/glide { Glide, Pace }
import ../rules/lineup { line_up, position_of, power_at }
import ../rules/thing { Id }
import ./classroom

// Anything smaller than this many pixels can't be seen, and a browser can't draw anything larger.
pub const least_drawn = 0.3
pub const most_drawn = 100_000.0

pub var viewport = usual_viewport

// The camera's position, in rungs from the bottom. It starts at about the size of a pet.
var climb = Glide(position_of(line_up(classroom.ladder.rungs), -0.2).round())

// The ladder that `climb` counts rungs on.
var climbed = classroom.ladder

live goal_rung = @climb.goal.round().to_int_clamped(low: 0, high: @climbed.rungs.size - 1)

// The thing on the ladder that the camera is at, or is on its way to. A comparison leaves it alone.
pub live destination = @climbed.rungs[@goal_rung]

// While two things are compared, they have the scene to themselves. `spread` then takes the place
// of `climb`, and runs from a close-up of the smaller to a view of both.
var pair: List<Id> = []
var spread = Glide(0.0)

// The tour pulls back from a close-up, at 0, to take in the next thing too, at 1.
var pull_back = Glide(0.0)
var pulled_from = 0

live compared = classroom.ladder.rungs.filter(thing => @pair.has(thing.id))
pub live is_comparing = @compared.size == 2

pub live things = if @is_comparing { @compared } else { classroom.ladder.rungs }
live places = line_up(@things)
live close_ups = @places.map(place => close_up(place, @viewport))

live wide_shots = List.filled_by(
  @places.size,
  i => wide_shot(@places[i], @places[min(i + 1, @places.size - 1)], @viewport),
)

live shots = if @is_comparing { [@close_ups[0], @wide_shots[0]] } else { @close_ups }

// A comparison is a step long for each power of ten in it, so that it zooms at the usual rate.
live steps_per_rung = if @is_comparing {
  max(1.0, (@places[1].size / @places[0].size).log10())
} else {
  1.0
}

live travel = if @is_comparing { @spread } else { @climb }
pub live position = @travel.value / @steps_per_rung
live widening = if @is_comparing { 0.0 } else { @pull_back.value }

pub live has_arrived = @travel.value.is_near(@travel.goal, 0.05)
pub live lens = along(@shots, @position).toward(along(@wide_shots, @position), @widening)
pub live power = power_at(@places, @position)
pub live nearest = @position.round().to_int_clamped(low: 0, high: @things.size - 1)

// The index of the thing whose copies are laid along the next, and the share of them that's down.
pub live laying: (Int, F64)? = if @is_comparing {
  (0, 1.0)
} else if @widening > 0.01 and @pulled_from + 1 < @things.size {
  (@pulled_from, @widening)
} else {
  none
}

// Where each of `things` is on the screen.
pub live bounds = @places.map(place => @lens.project(place, @viewport))

pub fn is_in_view(box: Bounds) -> Bool {
  least_drawn <= box.size <= most_drawn and box.right >= 0.0 and box.left <= @viewport.width
}

pub fn resize(measured: Viewport) { @viewport = measured }

fn set_travel(glide: Glide) {
  if @is_comparing {
    @spread = glide
  } else {
    @climb = glide
    close_in()
  }
}

fn glide_to(rung: F64, pace: Pace) {
  set_travel(aimed(@travel, rung.clamp(0.0, F64(@things.size - 1)) * @steps_per_rung, pace))
}

// Someone who has asked for less motion arrives at once.
fn aimed(glide: Glide, goal: F64, pace: Pace) -> Glide {
  if Window.matches_media("(prefers-reduced-motion: reduce)") { return Glide(goal) }
  glide.toward(goal, pace)
}

pub fn move_by(steps: F64) {
  // Turns of the wheel add up, but the first one calls off a longer trip.
  from = if @travel.pace == :quick { @travel.goal } else { @travel.value }
  glide_to((from + steps) / @steps_per_rung, :quick)
}

pub fn step(rungs: Int) {
  glide_to((@travel.goal / @steps_per_rung).round() + F64(rungs), :brisk)
}

// Whether the camera is on the stretch from one thing to the other, or within a rung of it.
pub fn is_between(one: Id, other: Id) -> Bool {
  (some(from), some(to)) = (@climbed.rung_of(one), @climbed.rung_of(other)) else return false
  F64(min(from, to)) - 1.0 <= @climb.value <= F64(max(from, to)) + 1.0
}

// This does nothing if the person has since gone somewhere else.
pub fn pull_back_from(id: Id) {
  rung = classroom.ladder.rung_of(id) else return
  if @climb.goal != F64(rung) { return }
  (@pulled_from, @pull_back) = (rung, aimed(@pull_back, 1.0, :slow_unless_far))
}

pub fn close_in() { @pull_back = aimed(@pull_back, 0.0, :brisk) }

// On a phone, the card and the list are below the scene.
pub fn scroll_into_view() { Window.scroll_into_view("stage") }

pub fn compare(one: Id, other: Id) {
  scroll_into_view()
  (@pair, @spread) = ([one, other], Glide(0.0))
  if @is_comparing { glide_to(1.0, :slow_unless_far) }
}

pub fn stop_comparing() { @pair = [] }

pub fn visit(id: Id) {
  scroll_into_view()
  travel_to(id, :brisk)
}

pub fn travel_to(id: Id, pace: Pace) {
  stop_comparing()
  keep_place()
  look_at(id, pace: pace)
}

// Goes to a thing in the scene as it is, even if that's a comparison.
pub fn look_at(id: Id, pace: Pace = :brisk) {
  if @things.find_where(thing => thing.id == id) is some(rung) { glide_to(F64(rung), pace) }
}

pub fn jump_to_power(wanted: F64) {
  set_travel(Glide(position_of(@places, wanted) * @steps_per_rung))
}

// When rungs come or go, the camera stays with the thing that it was on, or else near its size.
fn keep_place() {
  shift = F64(classroom.ladder.rung_near(@destination) - @goal_rung)
  last = F64(classroom.ladder.rungs.size - 1)
  @climb.value = (@climb.value + shift).clamp(0.0, last)
  @climb.goal = (@climb.goal + shift).clamp(0.0, last)
  @climbed = classroom.ladder
  if not @is_comparing { stop_comparing() }
}

task follow_changes {
  restart on classroom.ladder

  @pull_back = Glide(0.0)
  keep_place()
}

task animate {
  run while @climb.is_moving() or @spread.is_moving() or @pull_back.is_moving()

  var last_frame = await Window.next_frame()
  loop {
    now = await Window.next_frame()
    seconds = min(now - last_frame, 250.0) / 1000.0
    @climb.advance(seconds)
    @spread.advance(seconds)
    @pull_back.advance(seconds)
    last_frame = now
  }
}
