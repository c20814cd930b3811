// Lays copies of a small thing end to end along the longest side of a larger one.
import ./camera { Bounds, Viewport }
import ./shapes { Shape }

// Copies that would be fewer pixels long than this merge into a line.
pub const least_copied = 3.0

// A copy's drawing is turned by `degrees` about its top left corner, which is then at (x, y).
pub data Pose { x: F64, y: F64, degrees: F64 = 0.0 }

// The row starts at (left, bottom). `size` is the length of each copy.
pub data Row { left: F64, bottom: F64, length: F64, is_upright: Bool, shape: Shape, size: F64 }

// The row goes where it hides least. Beside a tall thing, it's a stack in the part's own place.
// Otherwise it's in front of the whole, or on top if it's thick. It stops at the screen's edge.
pub fn Row.new(
  part: Bounds,
  shape: Shape,
  whole: Bounds,
  is_upright: Bool,
  viewport: Viewport,
) -> Row {
  ground = viewport.ground()
  is_thick = thickness(shape, part.size) > 0.45 * (ground - whole.top)
  room = if is_upright { ground } else { max(0.0, viewport.width - whole.left) }
  Row {
    left: if is_upright { part.middle() - thickness(shape, part.size) / 2.0 } else { whole.left },
    bottom: if is_thick and not is_upright { whole.top } else { ground },
    length: min(whole.size, room),
    is_upright,
    shape,
    size: part.size,
  }
}

fn thickness(shape: Shape, size: F64) -> F64 { size * F64(min(shape.width, shape.height)) / 100.0 }

// Each copy has its own longest side along the row. The last may overhang, and is to be cut off.
pub fn Row.poses(self) -> List<Pose> {
  if @size < least_copied { return [] }
  top = @bottom - thickness(@shape, @size)
  count = (@length / @size - 1e-9).ceil().to_int_clamped(low: 0)
  List.filled_by(count, i => {
    (start, end) = (F64(i) * @size, F64(i + 1) * @size)
    match @is_upright {
      true if @shape.width > @shape.height => Pose { x: @left, y: @bottom - start, degrees: -90.0 }
      true => Pose { x: @left, y: @bottom - end }
      false if @shape.is_tall() => Pose { x: @left + end, y: top, degrees: 90.0 }
      false => Pose { x: @left + start, y: top }
    }
  })
}

pub data Patch { x: F64, y: F64, width: F64, height: F64 }

// What's left of the row after its first copy, or none if that's all off the screen.
pub fn Row.remainder(self) -> Patch? {
  (along, across) = (@length - @size, thickness(@shape, @size))
  if along < 0.0 { return none }
  if @is_upright {
    return Patch { x: @left, y: @bottom - @length, width: across, height: along }
  }

  Patch { x: @left + @size, y: @bottom - across, width: along, height: across }
}

const screen = Viewport.of(1000.0, 576.0) else panic("it holds the scene")

fn square(left: F64, size: F64) -> Bounds {
  Bounds { left, top: 500.0 - size, right: left + size, size }
}

test "a row doesn't hide what it measures" {
  whole = square(400.0, 200.0)
  expect Row(square(330.0, 50.0), :box, whole, false, screen).bottom == 500.0
  expect Row(square(200.0, 150.0), :box, whole, false, screen).bottom == 300.0
  expect Row(square(200.0, 150.0), :box, whole, true, screen).poses()
    == [Pose { x: 200.0, y: 350.0 }, Pose { x: 200.0, y: 200.0 }]
}

test "a row along something vast has only the copies that are on the screen" {
  expect Row(square(330.0, 50.0), :box, square(400.0, 1e40), false, screen).poses().size == 12
}

test "the remainder runs from the first copy to the end of the larger thing" {
  (part, whole) = (square(200.0, 150.0), square(400.0, 200.0))
  expect Row(part, :box, whole, true, screen).remainder()
    == Patch { x: 200.0, y: 300.0, width: 150.0, height: 50.0 }
  expect Row(part, :box, whole, false, screen).remainder()
    == Patch { x: 550.0, y: 150.0, width: 50.0, height: 150.0 }
  expect Row(part, :box, square(900.0, 200.0), false, screen).remainder() is none
}
