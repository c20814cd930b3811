// The guided tour, as it's being taken.
import ../rules/glide { Pace }
import ../rules/thing { Id }
import ../rules/tour { Stop, stop_at, stops }
import ./classroom
import ./climb
import ./pull_back
import ./scene

var stop_id: Id? = none
var is_paused = false

pub live route = stops(classroom.ladder)
pub live stop: Stop? = if @stop_id is some(id) { stop_at(classroom.ladder, id) } else { none }

// In a tour, just one of these has the stop.
pub live shown_stop = if @is_paused { none } else { @stop }
pub live waiting_stop = if @is_paused { @stop } else { none }

pub fn start() {
  scene.scroll_into_view()
  go_to(0)
}

pub fn resume() {
  scene.scroll_into_view()
  if @waiting_stop is some(current) { go_to(current.index) }
}

// After the last stop, this ends the tour.
pub fn go_on() {
  if @shown_stop is some(current) { go_to(current.index + 1) }
}

pub fn go_back() {
  if @shown_stop is some(current) and current.index > 0 { go_to(current.index - 1) }
}

pub fn end() {
  @stop_id = none
  present.stop()
  pull_back.close_in()
}

fn go_to(index: Int) {
  if @route.get(index) is some(thing) { present(thing.id, pace_to(thing.id)) } else { end() }
}

// Only the ride between neighboring stops may take as long as it likes. It's no such ride if the
// camera is still far from the stop that's being left.
fn pace_to(id: Id) -> Pace {
  left = @shown_stop else return :slow_unless_far
  if climb.is_between(left.thing.id, id) { :always_slow } else { :slow_unless_far }
}

// Travels to the thing, dwells on it, and then pulls back to show it spanning its neighbor.
action present(id: Id, pace: Pace) {
  restart if running

  (@stop_id, @is_paused) = (id, false)
  scene.travel_to(id, pace)
  while not scene.has_arrived { await sleep(100ms) }
  await sleep(1.5s)
  pull_back.start(id)
}

// The tour only ever heads for its own stop, so any other destination is the person's.
task pause_on_leaving {
  run while @stop_id is some(id) and climb.destination.id != id

  @is_paused = true
  present.stop()
}

// If the entries changed under it, a tour could skip one or repeat one. So it ends there.
task end_on_change {
  restart on @route

  end()
}
