// Turns places in meters into boxes in pixels. One scale serves for everything on the screen.
import ./lineup { Place, between }

// The height of the strip of ground, where the labels go.
const ground_depth = 76.0

// `covered` is how far in from the left the caption reaches, if it's over the scene.
pub data Viewport { width: F64, height: F64, covered: F64 = 0.0 }

// How far down the screen the ground is, which is also the height of the sky.
pub fn Viewport.ground(self) -> F64 { @height - ground_depth }

// `center` is the point of the ground that's in the middle of the screen.
pub data Camera { center: F64, pixels_per_meter: F64 }

// `size` is the longest side.
pub data Bounds { left: F64, top: F64, right: F64, size: F64 }

pub fn Bounds.middle(self) -> F64 { (@left + @right) / 2.0 }

pub fn Bounds.distance_across(self, x: F64) -> F64 { (x - x.clamp(@left, @right)).abs() }

pub fn Camera.project(self, place: Place, viewport: Viewport) -> Bounds {
  Bounds {
    left: @screen_x(place.left, viewport),
    top: viewport.ground() - place.height * @pixels_per_meter,
    right: @screen_x(place.right(), viewport),
    size: place.size * @pixels_per_meter,
  }
}

fn Camera.screen_x(self, meters: F64, viewport: Viewport) -> F64 {
  (meters - @center) * @pixels_per_meter + viewport.width / 2.0
}

// These limits are far wider than any view of the ladder needs.
spec fn is_sensible(camera: Camera, viewport: Viewport) -> Bool {
  1e-30 <= camera.pixels_per_meter <= 1e24
    and -1e35 <= camera.center <= 1e35
    and 0.0 <= viewport.width <= 1e6
}

// Whatever its size, each thing is drawn at the camera's one scale, to twelve figures.
pub proof fn sizes_stay_true(camera: Camera, viewport: Viewport, place: Place) {
  require is_sensible(camera, viewport)

  spec drawn_scale = camera.project(place, viewport).size / place.size

  claim (drawn_scale - camera.pixels_per_meter).abs() <= 1e-12 * camera.pixels_per_meter
}

// Rounding never brings two things that stand apart to overlap on the screen.
pub proof fn places_stay_apart(camera: Camera, viewport: Viewport, a: Place, b: Place) {
  require is_sensible(camera, viewport), 0.0 <= a.right() <= b.left <= 1e35

  claim camera.project(a, viewport).right <= camera.project(b, viewport).left
}

// Shows one thing, with room for its neighbors.
pub fn close_up(place: Place, viewport: Viewport) -> Camera {
  pixels = min(0.3 * viewport.width, 0.42 * viewport.ground())
  Camera { center: place.left + place.width / 2.0, pixels_per_meter: pixels / place.size }
}

// Shows the whole of two things, clear of the caption.
pub fn wide_shot(first: Place, last: Place, viewport: Viewport) -> Camera {
  (from, to) = (max(0.14 * viewport.width, viewport.covered + 24.0), 0.94 * viewport.width)
  across = (to - from) / (last.right() - first.left)

  // There has to be room for a row of the first on top of the last.
  up = viewport.ground()
    / max(1.5 * max(first.height, last.height), 1.08 * (first.height + last.height))
  pixels_per_meter = min(across, up)
  off_center = (from + to - viewport.width) / 2.0 / pixels_per_meter
  Camera { center: (first.left + last.right()) / 2.0 - off_center, pixels_per_meter }
}

// The view that's `share` of the way to another. The scale changes at an even rate, and the center
// moves in step with the width of the view, so that the scene grows from one fixed point.
pub fn Camera.toward(self, other: Camera, share: F64) -> Camera {
  widening = @pixels_per_meter / other.pixels_per_meter
  widened = widening.pow(share)
  moved = if widening.is_near(1.0, 1e-6) { share } else { (widened - 1.0) / (widening - 1.0) }
  Camera {
    center: @center + (other.center - @center) * moved,
    pixels_per_meter: @pixels_per_meter / widened,
  }
}

// The view at a position along a series of shots.
pub fn along(shots: [Camera], position: F64) -> Camera {
  (lower, upper, share) = between(shots.size, position)
  shots[lower].toward(shots[upper], share)
}
