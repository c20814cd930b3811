// Dragging one thing to another. Either of them may be in the scene or in the list.
import page
import ../rules/thing { Id, Thing }
import ./classroom
import ./picking
import ./scene

// A press that strays less than this many pixels is still a click.
const slack = 10.0

data Hold { id: Id, pointer: Int, from: (F64, F64) }

// What the pointer is over. In the scene, that's a point, since a zoom can change what's there.
type Over = nothing | row(Id) | stage(x: F64, y: F64)

var hold: Hold? = none
var over = Over.nothing

// Where the pointer is in the window.
pub var pointer = (0.0, 0.0)

// This outlasts the drag, so that the click which ends one can be ignored.
pub var has_moved = false

pub live is_holding = @hold is not none

pub live carried: Thing? = if @has_moved and @hold is some(held) {
  classroom.ladder.find(held.id)
} else {
  none
}

pub live stage_point = if @over is :stage(x, y) { some((x, y)) } else { none }

// The thing that it would stand beside, if it were let go now.
pub live target: Id? = if @carried is some(thing) and @nearby != thing.id { @nearby } else { none }

live nearby: Id? = match @over {
  :nothing => none
  :row(id) => id
  :stage(x, y) => picking.thing_nearest(x, y)
}

pub fn pick_up(id: Id, event: PointerEvent) {
  @hold = Hold { id, pointer: event.id, from: (event.client_x, event.client_y) }
  @has_moved = false
}

// Returns false if this pointer isn't holding anything.
pub fn move(event: PointerEvent) -> ignorable Bool {
  held = @hold else return false
  if held.pointer != event.id { return false }
  (x, y) = (event.client_x, event.client_y)
  if (x - held.from.0).hypot(y - held.from.1) > slack { @has_moved = true }
  (@pointer, @over) = ((x, y), find_over(x, y))
  true
}

pub fn drop(event: PointerEvent) {
  if not move(event) { return }
  if @carried is some(thing) and @target is some(other) { scene.compare(thing.id, other) }
  cancel()
}

pub fn cancel() { @hold = none }

fn find_over(x: F64, y: F64) -> Over {
  if point_in("#stage", x, y) is some((across, down)) { return :stage(across, down) }
  if point_in(".listing", x, y) is none { return :nothing }
  for rung, thing in classroom.ladder.rungs {
    if point_in("[data-rung='{rung}']", x, y) is not none { return :row(thing.id) }
  }

  :nothing
}

// A point of the window, measured from an element's corner, or none if it's outside that element.
fn point_in(selector: Str, x: F64, y: F64) -> (F64, F64)? {
  rect = try page.rect(selector)
  (across, down) = (x - rect.x, y - rect.y)
  if 0.0 <= across <= rect.width and 0.0 <= down <= rect.height { (across, down) } else { none }
}
