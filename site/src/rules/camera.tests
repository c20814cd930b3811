import ./examples { bare_ladder, entry }
import ./helpers { numbered }
import ./lineup { line_up, position_of, power_at }

const screen = Viewport.of(1000.0, 576.0) else panic("it holds the scene")

test "a close-up of any rung has it in the middle, at the same size" {
  for place in line_up(bare_ladder().rungs) {
    bounds = close_up(place, screen).project(place, screen)
    expect bounds.middle().is_near(500.0, 1e-6) and bounds.size.is_near(210.0, 1e-6)
  }
}

test "the view never jumps as it passes a rung" {
  places = line_up(bare_ladder().rungs)
  shots = places.map(place => close_up(place, screen))
  for i, place in places {
    for nudge in [-1e-6, 1e-6] {
      bounds = along(shots, F64(i) + nudge).project(place, screen)
      expect bounds.middle().is_near(500.0, 0.01) and bounds.size.is_near(210.0, 0.01)
    }
  }
}

test "between things of one size, the view slides without zooming" {
  twin = numbered(1, entry("Twin", "1", :meter, :box, :red))
  places = line_up([twin, twin])
  halfway = along(places.map(place => close_up(place, screen)), 0.5)
  expect halfway.center.is_near(1.175, 1e-9) and halfway.pixels_per_meter == 210.0
  expect position_of(places, 0.0) == 0.0
}

test "a proton stays on the screen all the way out to the cosmic web beside it" {
  rungs = bare_ladder().rungs
  places = line_up([rungs[0], rungs[rungs.size - 1]])
  shots = [close_up(places[0], screen), wide_shot(places[0], places[1], screen)]
  for percent in 0..=100 {
    proton = along(shots, F64(percent) / 100.0).project(places[0], screen)
    expect 139.0 <= proton.middle() <= 501.0
  }
}

test "a power of ten leads to the position that has it" {
  places = line_up(bare_ladder().rungs)
  for power in -14..=25 {
    expect power_at(places, position_of(places, F64(power))).is_near(F64(power), 1e-9)
  }

  expect position_of(places, -15.0) == 0.0
}

test "a wide shot of twins has room for one on top of the other" {
  twin = numbered(1, entry("Twin", "1", :meter, :box, :red))
  places = line_up([twin, twin])
  bounds = wide_shot(places[0], places[1], screen).project(places[1], screen)
  expect bounds.top - bounds.size > 0.0 and bounds.right < screen.width
}

test "a place is as wide and as tall as its shape" {
  child = numbered(1, entry("Child", "1", :meter, :person, :red))
  bus = numbered(2, entry("Bus", "10", :meter, :bus, :red))
  expect line_up([child, bus]).map(place => (place.width, place.height))
    == [(0.34, 1.0), (10.0, 2.8)]
}

test "halfway through a zoom, the scale has changed by half of its powers of ten" {
  near = Camera { center: 1.0, pixels_per_meter: 100.0 }
  halfway = near.toward(Camera { center: 100.0, pixels_per_meter: 1.0 }, 0.5)
  expect halfway.pixels_per_meter.is_near(10.0, 1e-9) and halfway.center.is_near(10.0, 1e-9)
}

test "a caption as wide as the stage doesn't mirror a wide shot" {
  crowded = Viewport.of(300.0, 300.0, covered: 300.0) else panic("it holds the scene")
  places = line_up(bare_ladder().rungs[..2])
  bounds = wide_shot(places[0], places[1], crowded).project(places[1], crowded)
  expect 150.0 < bounds.left < bounds.right < 300.0
}
