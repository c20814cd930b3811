// Turns places in meters into boxes in pixels. One scale serves for everything on the screen.
import ./lineup { Place, between }

// The height of the strip of ground, where the labels go.
pub const ground_depth = 76.0

// `covered` is how far in from the left the caption reaches, if it's over the scene.
pub type Viewport { pub readonly width: F64, pub readonly height: F64, pub readonly covered: F64 }
  claim 100.0 <= @width <= 1e6 and 100.0 <= @height <= 1e6
  claim 0.0 <= @covered <= @width / 2.0

// What the page assumes until it has measured its stage.
pub const usual_viewport = Viewport { width: 960.0, height: 576.0, covered: 0.0 }

// Returns none for a stage that can't hold the scene, such as a hidden one. A caption is never
// given more than half of the width.
pub fn Viewport.of(width: F64, height: F64, covered: F64 = 0.0) -> Viewport? {
  claim (result is not none) == (100.0 <= width <= 1e6 and 100.0 <= height <= 1e6)
  claim if result is some(viewport) { viewport.width == width and viewport.height == height }

  if not (100.0 <= width <= 1e6 and 100.0 <= height <= 1e6) { return none }
  Viewport { width, height, covered: kept_between(covered, 0.0, width / 2.0) }
}

// Unlike `clamp`, this takes its ends in either order, and never gives NaN.
fn kept_between(value: F64, one: F64, other: F64) -> F64 {
  value.max_ignoring_nan(min(one, other)).min_ignoring_nan(max(one, other))
}

// How far down the screen the ground is, which is also the height of the sky.
pub fn Viewport.ground(self) -> F64 { @height - ground_depth }

// `center` is the point of the ground that's in the middle of the screen.
pub type Camera { pub readonly center: F64, pub readonly pixels_per_meter: F64 }
  // No camera mirrors the scene, flattens it, or has a number that's infinite or NaN.
  claim 1e-42 <= @pixels_per_meter <= 1e25 and -1e49 <= @center <= 1e49

// `size` is the longest side.
pub data Bounds { left: F64, top: F64, right: F64, size: F64 }

pub fn Bounds.middle(self) -> F64 { (@left + @right) / 2.0 }

pub fn Bounds.distance_across(self, x: F64) -> F64 { (x - x.clamp(@left, @right)).abs() }

pub fn Camera.project(self, place: Place, viewport: Viewport) -> Bounds {
  Bounds {
    left: @screen_x(place.left, viewport),
    top: viewport.ground() - place.height * @pixels_per_meter,
    right: @screen_x(place.right(), viewport),
    size: place.size * @pixels_per_meter,
  }
}

fn Camera.screen_x(self, meters: F64, viewport: Viewport) -> F64 {
  (meters - @center) * @pixels_per_meter + viewport.width / 2.0
}

// Whatever its size, each thing is drawn at the camera's one scale, to twelve figures.
pub proof fn sizes_stay_true(camera: Camera, viewport: Viewport, place: Place) {
  spec drawn_scale = camera.project(place, viewport).size / place.size

  claim (drawn_scale - camera.pixels_per_meter).abs() <= 1e-12 * camera.pixels_per_meter
}

// Rounding never brings two things that stand apart to overlap on the screen.
pub proof fn places_stay_apart(camera: Camera, viewport: Viewport, a: Place, b: Place) {
  require a.right() <= b.left

  claim camera.project(a, viewport).right <= camera.project(b, viewport).left

  scaling_is_monotonic(
    a.right() - camera.center,
    b.left - camera.center,
    camera.pixels_per_meter,
    viewport.width / 2.0,
  )
}

proof fn scaling_is_monotonic(a: F64, b: F64, scale: F64, shift: F64) {
  require a <= b, 1e-42 <= scale <= 1e25, 0.0 <= shift <= 1e6

  claim a * scale + shift <= b * scale + shift

  prove a * scale <= b * scale
}

// Shows one thing, with room for its neighbors.
pub fn close_up(place: Place, viewport: Viewport) -> Camera {
  pixels = min(0.3 * viewport.width, 0.42 * viewport.ground())
  Camera { center: place.left + place.width / 2.0, pixels_per_meter: pixels / place.size }
}

// Shows the whole of two things, clear of the caption.
pub fn wide_shot(first: Place, last: Place, viewport: Viewport) -> Camera {
  (from, to) = (max(0.14 * viewport.width, viewport.covered + 24.0), 0.94 * viewport.width)
  across = (to - from) / max(last.right() - first.left, last.width)

  // There has to be room for a row of the first on top of the last.
  up = viewport.ground()
    / max(1.5 * max(first.height, last.height), 1.08 * (first.height + last.height))
  pixels_per_meter = min(across, up)
  off_center = (from + to - viewport.width) / 2.0 / pixels_per_meter
  Camera { center: (first.left + last.right()) / 2.0 - off_center, pixels_per_meter }
}

// The view that's `share` of the way to another. The scale changes at an even rate, and the center
// moves in step with the width of the view, so that the scene grows from one fixed point.
pub fn Camera.toward(self, other: Camera, share: F64) -> Camera {
  claim min(@center, other.center) <= result.center <= max(@center, other.center)
  claim result.pixels_per_meter >= min(@pixels_per_meter, other.pixels_per_meter)
  claim result.pixels_per_meter <= max(@pixels_per_meter, other.pixels_per_meter)

  widening = @pixels_per_meter / other.pixels_per_meter
  widened = widening.pow(share)
  moved = if widening.is_near(1.0, 1e-6) { share } else { (widened - 1.0) / (widening - 1.0) }

  // Rounding can carry either number just past its goal.
  Camera {
    center: kept_between(@center + (other.center - @center) * moved, @center, other.center),
    pixels_per_meter: kept_between(
      @pixels_per_meter / widened,
      @pixels_per_meter,
      other.pixels_per_meter,
    ),
  }
}

// The view at a position along a series of shots.
pub fn along(shots: [Camera], position: F64) -> Camera {
  (lower, upper, share) = between(shots.size, position)
  shots[lower].toward(shots[upper], share)
}
