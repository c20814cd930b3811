// Where things stand. The scene is one line of ground, measured in meters, with the smallest thing
// at its left end. Each thing is about as far from that end as it's large, so a float places a
// proton as finely as it does a galaxy.
import ./shapes { Percent }
import ./thing { Thing }

// The gap after a thing, as a share of its size.
const gap = 0.35

// No number of things can reach past here, since the largest is then too small to change a float.
const farthest = 1e42

pub type Meters = F64 where 1e-15 <= it <= 1e25

// `size` is the longest side.
pub type Place {
  pub readonly left: F64,
  pub readonly width: F64,
  pub readonly height: F64,
  pub readonly size: Meters,
}
  claim 0.0 <= @left <= farthest
  claim 1e-18 <= @width <= 2e25 and 1e-18 <= @height <= 2e25

pub fn Place.right(self) -> F64 { @left + @width }

// It has the thing's size, and the sides that its shape has at that size.
pub spec fn Place.fits(self, thing: Thing) -> Bool {
  opaque

  @size == thing.length.meters()
    and is_share(@width, @size, thing.entry.shape.width)
    and is_share(@height, @size, thing.entry.shape.height)
}

pub spec fn is_share(side: F64, size: F64, percent: Percent) -> Bool {
  (100.0 * (side / size) - F64(percent)).abs() <= 1e-12
}

pub fn is_in_order(things: [Thing]) -> Bool {
  claim result
    == every i in 1..things.size { things[i - 1].length.value() <= things[i].length.value() }

  for i in 1..things.size {
    if not things[i - 1].length.is_at_most(things[i].length) { return false }
  }

  true
}

pub fn line_up(things: [Thing]) -> List<Place> {
  // After a far larger thing, widths would be lost in rounding, and two places could coincide
  // without breaking the claims below.
  require is_in_order(things)

  claim result.size == things.size
  claim every i in 0..things.size { result[i].fits(things[i]) }

  // No two things overlap, however alike their sizes are.
  claim every later in 0..result.size {
    every earlier in 0..later {
      result[earlier].left + result[earlier].width <= result[later].left
    }
  }

  var places = List<Place>(), left = 0.0
  for at, thing in things {
    // There's a place for each thing so far, and it fits.
    invariant places.size == at and every i in 0..at { places[i].fits(things[i]) }
    invariant 0.0 <= left <= farthest and every place in places { place.right() <= left }

    place = place_at(left, thing)

    // The new place starts after all the others.
    prove every earlier in places { earlier.right() <= place.left }
    left = place.next_left()

    // So will the next. Without these steps, the proof takes a long search.
    prove every earlier in places { earlier.right() <= left }
    places.push(place)
  }

  places
}

fn Place.next_left(self) -> F64 {
  claim @left <= @right() <= result <= farthest

  @right() + gap * @size
}

fn side_of(size: Meters, percent: Percent) -> F64 {
  claim is_share(result, size, percent) and 1e-18 <= result <= 2e25

  size * F64(percent) / 100.0
}

fn place_at(left: F64, thing: Thing) -> Place {
  proved require 0.0 <= left <= farthest

  claim result.left == left and result.fits(thing)

  size: Meters = thing.length.meters()
  shape = thing.entry.shape
  Place { left, width: side_of(size, shape.width), height: side_of(size, shape.height), size }
}

// The power of ten of the size at a position, where 2.5 is halfway from the third place to the
// fourth.
pub fn power_at(places: [Place], position: F64) -> F64 {
  (lower, upper, share) = between(places.size, position)
  places[lower].size.log10() * (1.0 - share) + places[upper].size.log10() * share
}

// The position at which things are 10^power meters, or else the nearer end.
pub fn position_of(places: [Place], power: F64) -> F64 {
  upper = places.find_where(place => place.size.log10() >= power) else return F64(places.size - 1)
  if upper == 0 { return 0.0 }
  (low, high) = (places[upper - 1].size.log10(), places[upper].size.log10())
  F64(upper - 1) + (power - low) / (high - low)
}

// The two indexes that a position lies between, and how far it is from the first to the second.
pub fn between(count: Size, position: F64) -> (Int, Int, F64) {
  lower = position.floor().to_int_clamped(low: 0, high: count - 1)
  (lower, min(lower + 1, count - 1), (position - F64(lower)).clamp(0.0, 1.0))
}
