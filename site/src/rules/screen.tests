import ./camera { close_up, wide_shot }
import ./examples { entry }
import ./helpers { numbered }
import ./shapes { Percent, Shape }

type Tenths = Int where 10 <= it <= 100
type Power = Int where -15 <= it <= 24
type Pixels = Int where 100 <= it <= 8000

fn thing_of(tenths: Tenths, power: Power, shape: Shape) -> Thing {
  numbered(0, entry("It", "{tenths}e{power - 1}", :meter, shape, :red))
}

fn stage_of(width: Pixels, height: Pixels) -> Viewport {
  Viewport.of(F64(width), F64(height)) else panic("it holds the scene")
}

// The page draws a shape from its box's corner and size, while the proofs are about the box's
// edges.
test "a shape reaches its box's right edge and the ground" (
  sizes: List<(Tenths, Power, Shape)>,
  width: Pixels,
  height: Pixels,
  pulled_back: Percent,
) {
  things = sizes.sorted_by(size => (size.1, size.0)).map(size => thing_of(size.0, size.1, size.2))
  (places, viewport) = (line_up(things), stage_of(width, height))
  for later in 1..things.size {
    both = wide_shot(places[later - 1], places[later], viewport)
    lens = close_up(places[later - 1], viewport).toward(both, F64(pulled_back) / 100.0)
    for i in 0..=later {
      (box, shape) = (lens.project(places[i], viewport), things[i].entry.shape)
      slack = 1e-6 + 1e-12 * box.size
      expect (box.left + box.size * F64(shape.width) / 100.0).is_near(box.right, slack)
      expect (box.top + box.size * F64(shape.height) / 100.0).is_near(viewport.ground(), slack)
    }
  }
}

test "a wide shot has the whole of both things on the stage" (
  part: Shape,
  whole: Shape,
  powers: (Power, Power),
  viewport: Viewport,
) {
  (low, high) = (min(powers.0, powers.1), max(powers.0, powers.1))
  places = line_up([thing_of(10, low, part), thing_of(10, high, whole)])
  for place in places {
    box = wide_shot(places[0], places[1], viewport).project(place, viewport)
    expect viewport.covered < box.left and box.right < viewport.width and box.top > 0.0
  }
}

test "a thousand things of one size keep their gaps, at either end of the ladder" {
  (tenths, power) = each((10, -15), (100, 24))
  (places, viewport) =
    (line_up(List.filled(1000, thing_of(tenths, power, :box))), stage_of(1000, 576))
  lens = close_up(places[999], viewport)
  (before, last) = (lens.project(places[998], viewport), lens.project(places[999], viewport))
  expect before.right.is_near(321.5, 1e-6) and last.left.is_near(395.0, 1e-6)
}
