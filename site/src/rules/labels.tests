import ./camera { Viewport, along, close_up }
import ./examples { entry }
import ./helpers { numbered }
import ./lineup { line_up }
import ./shapes { Shape }

test "labels make way for each other, and specks have none" {
  boxes = [(380.0, 2.0), (400.0, 20.0), (430.0, 40.0), (600.0, 5000.0), (7000.0, 9000.0)].map(
    ((left, size)) => Bounds { left, top: 0.0, right: left + size, size }
  )

  labels = place_labels(boxes, [100.0; 5], 1000.0, 2.0)
  expect labels.map(label => (label.index, label.middle(), label.anchor))
    == [(3, 800.0, 800.0), (2, 450.0, 450.0), (1, 350.0, 410.0)]
}

type Decimeters = Int where 10 <= it <= 30
type LabelWidth = Int where 40 <= it <= 270
type ScreenWidth = Int where 320 <= it <= 2560
type Crowd = List<(Decimeters, Shape, LabelWidth)> where it.size > 0

// The labels when the camera is at this position among things of much the same size.
fn labels_at(crowd: Crowd, screen_width: ScreenWidth, position: F64) -> List<Label> {
  sorted = crowd.sorted_by(member => member.0)
  places = line_up(sorted.map(((size, shape, _)) => {
    numbered(0, entry("It", "{size}e-1", :meter, shape, :red))
  }))

  viewport = Viewport.of(F64(screen_width), 340.0) else panic("it holds the scene")
  lens = along(places.map(place => close_up(place, viewport)), position)
  boxes = places.map(place => lens.project(place, viewport))
  place_labels(boxes, sorted.map(member => F64(member.2)), viewport.width, position)
}

test "the thing in view has its label under it, and no labels overlap" (
  crowd: Crowd,
  screen_width: ScreenWidth,
) {
  for index in 0..crowd.size {
    labels = labels_at(crowd, screen_width, F64(index))
    middle = F64(screen_width) / 2.0
    expect labels.any(label => {
      label.index == index and label.opacity == 1.0 and label.left < middle < label.right
    })

    for i in 1..labels.size { expect labels[i].right <= labels[i - 1].left }
  }
}

test "the labels don't jump as the next thing becomes the nearest" {
  crowd: Crowd = List.filled(9, (13, Shape.person, 150))
  (before, after) = (labels_at(crowd, 360, 4.499), labels_at(crowd, 360, 4.501))
  expect before.size == after.size and before.size > 0
  for i, label in before { expect label.left.is_near(after[i].left, 1.0) }
}
