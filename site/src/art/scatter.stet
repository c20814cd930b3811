// Works out the paths for drawings that have too many stars to place by hand. Each takes a seed, so
// that it's the same every time.
import random

fn point(degrees: F64, radius: F64) -> (F64, F64) {
  angle = degrees.to_radians()
  (50.0 + radius * angle.cos(), 50.0 + radius * angle.sin())
}

// A round pen draws a line of no length as a dot.
fn dot(at: (F64, F64)) -> Text { "M{at.0.to_fixed(1)} {at.1.to_fixed(1)}h0" }

// Dots in a disk. They're even if `crowding` is 0.5, and gather in the middle as it rises.
pub fn disk(seed: u64, count: Int, crowding: F64) -> Text {
  var rng = random.new(seed), path = ""
  for _ in 0..count {
    path.add(dot(point(360.0 * rng.float(), 49.0 * rng.float().pow(crowding))))
  }

  path
}

fn along_arm(share: F64) -> (F64, F64) { point(450.0 * share, 4.0 + 41.0 * share) }

// The middle line of a spiral's arm.
pub fn arm() -> Text {
  points = List.filled_by(61, step => along_arm(F64(step) / 60.0))
  "M" + points.map(((x, y)) => "{x.to_fixed(1)} {y.to_fixed(1)}").join(" ")
}

pub fn arm_stars(seed: u64, count: Int) -> Text {
  var rng = random.new(seed), path = ""
  for _ in 0..count {
    (x, y) = along_arm(rng.float())
    path.add(dot((x + 5.0 * (rng.float() - rng.float()), y + 5.0 * (rng.float() - rng.float()))))
  }

  path
}

// Dots along the threads that join each of some knots to those that are near it.
pub fn threads(seed: u64, dots_per_thread: Int) -> Text {
  var rng = random.new(seed), path = ""
  knots = List.filled_by(46, i => point(137.5 * F64(i) + 24.0 * rng.float(), 7.2 * F64(i).sqrt()))
  for i, (x, y) in knots {
    for (to_x, to_y) in knots[..i] {
      if (to_x - x).hypot(to_y - y) > 17.5 { continue }
      for _ in 0..dots_per_thread {
        share = rng.float()
        (stray_x, stray_y) = (rng.float() - rng.float(), rng.float() - rng.float())
        path.add(dot((x + (to_x - x) * share + stray_x, y + (to_y - y) * share + stray_y)))
      }
    }
  }

  path
}
