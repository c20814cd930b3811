// Lays copies of a small thing end to end along the longest side of a larger one.
import ./camera { Bounds, Viewport }
import ./shapes { Shape }

// Copies that would be fewer pixels long than this merge into a line.
pub const least_copied = 3.0

// A copy's drawing is turned by `degrees` about its top left corner, which is then at (x, y).
pub data Pose { x: F64, y: F64, degrees: F64 = 0.0 }

// The row starts at the larger thing's bottom left corner, and goes up it if it's tall.
pub data Row { left: F64, bottom: F64, length: F64, is_upright: Bool }

// The row stops short at the edge of the screen.
pub fn Row.new(whole: Bounds, shape: Shape, viewport: Viewport) -> Row {
  room = if shape.is_tall() { viewport.ground() } else { max(0.0, viewport.width - whole.left) }
  Row { left: whole.left, bottom: viewport.ground(), length: min(whole.size, room), is_upright: shape.is_tall() }
}

// Each copy has its own longest side along the row. The last may overhang, and is to be cut off.
pub fn Row.poses(self, shape: Shape, size: F64) -> List<Pose> {
  if size < least_copied { return [] }
  thickness = size * F64(min(shape.width, shape.height)) / 100.0
  count = (@length / size - 1e-9).ceil().to_int_clamped(low: 0)
  List.filled_by(count, i => {
    (start, end) = (F64(i) * size, F64(i + 1) * size)
    match @is_upright {
      true if shape.width > shape.height => Pose { x: @left, y: @bottom - start, degrees: -90.0 }
      true => Pose { x: @left, y: @bottom - end }
      false if shape.is_tall() => Pose { x: @left + end, y: @bottom - thickness, degrees: 90.0 }
      false => Pose { x: @left + start, y: @bottom - thickness }
    }
  })
}
