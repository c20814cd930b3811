// Finds what a pointer is aiming at in the scene.
import ../rules/thing { Id }
import ./scene

// The thing that's drawn at this point. A small one can be picked from a little way off, and any
// can be picked from the ground below it, where its label is.
pub fn thing_at(x: F64, y: F64) -> Id? {
  index = try index_nearest(x)
  box = scene.bounds[index]
  if box.distance_across(x) <= 10.0 and y >= box.top - 10.0 { scene.things[index].id } else { none }
}

pub fn thing_nearest(x: F64) -> Id? { scene.things[try index_nearest(x)].id }

// Specks are passed over, since nobody could be aiming at one.
fn index_nearest(x: F64) -> Int? {
  pickable = List
    .filled_by(scene.things.size, i => i)
    .filter(i => scene.is_in_view(scene.bounds[i]) and scene.bounds[i].size >= 3.0)
  pickable.min_by(i => scene.bounds[i].distance_across(x))
}
