// Joins the claims about lengths, places and cameras, for any things in order, any camera and any
// stage.
import ./camera { Camera, Viewport, places_stay_apart, sizes_stay_true }
import ./lineup { is_in_order, line_up }
import ./thing { Thing }

// A thing's box has the float nearest its length, times the one scale, to twelve figures.
pub proof fn things_are_true_to_scale(
  things: [Thing],
  index: Size,
  camera: Camera,
  viewport: Viewport,
) {
  require is_in_order(things), index < things.size

  claim if line_up(things) returns places and things[index].length.meters() returns meters {
    drawn_scale = camera.project(places[index], viewport).size / meters
    things[index].length.rounds_to(meters)
      and (drawn_scale - camera.pixels_per_meter).abs() <= 1e-12 * camera.pixels_per_meter
  }

  if line_up(things) returns places { sizes_stay_true(camera, viewport, places[index]) }
}

pub proof fn things_never_overlap(
  things: [Thing],
  earlier: Size,
  later: Size,
  camera: Camera,
  viewport: Viewport,
) {
  require is_in_order(things), earlier < later < things.size

  claim if line_up(things) returns places {
    camera.project(places[earlier], viewport).right <= camera.project(places[later], viewport).left
  }

  if line_up(things) returns places {
    places_stay_apart(camera, viewport, places[earlier], places[later])
  }
}
