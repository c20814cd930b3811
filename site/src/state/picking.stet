// Finds what a pointer is aiming at in the scene.
import ../rules/labels { label_top }
import ../rules/thing { Id }
import ./labeling
import ./scene

// The thing that's drawn or named at this point. A small one can be picked from a little way off.
pub fn thing_at(x: F64, y: F64) -> Id? {
  if index_named_at(x, y) is some(named) { return scene.things[named].id }
  index = try index_nearest(x)
  box = scene.bounds[index]
  if box.distance_across(x) <= 10.0 and y >= box.top - 10.0 { scene.things[index].id } else { none }
}

pub fn thing_nearest(x: F64, y: F64) -> Id? {
  scene.things[index_named_at(x, y) else try index_nearest(x)].id
}

// A label may have moved aside, and be under some other thing.
fn index_named_at(x: F64, y: F64) -> Int? {
  if y < scene.viewport.ground() + label_top { return none }
  labeling.placed.first_where(label => label.left <= x <= label.right)?.index
}

// Specks are passed over, since nobody could be aiming at one.
fn index_nearest(x: F64) -> Int? {
  pickable = List
    .filled_by(scene.things.size, i => i)
    .filter(i => scene.is_in_view(scene.bounds[i]) and scene.bounds[i].size >= 3.0)
  pickable.min_by(i => scene.bounds[i].distance_across(x))
}
