// Where the names go, in a single row along the ground.
import ./camera { Bounds }
import ./lineup { between }

// The labels start this many pixels below the ground, under the lines that tie them to their
// things.
pub const label_top = 24.0

// A thing gets its label once it's this many pixels across.
const least_labeled = 7.0

// The label of the thing in view reaches at least this many pixels past its anchor.
const least_reach = 12.0

// `index` is that of the thing, and `anchor` is the point under it that the label is tied to.
pub data Label { index: Int, left: F64, right: F64, anchor: F64, opacity: F64 }

pub fn Label.middle(self) -> F64 { (@left + @right) / 2.0 }

// `focus` is the index of the thing in view, or lies between two while the camera moves.
pub fn place_labels(
  boxes: [Bounds],
  widths: [F64],
  screen_width: F64,
  focus: F64,
  labels_all: Bool = false,
) -> List<Label> {
  var wishes = List<Wish>()
  for index, box in boxes {
    if box.left > screen_width or box.right < 0.0 { continue }

    // The label of a thing that's coming into view slides in with its near edge.
    width = widths[index]
    anchor = min(box.middle(), max((box.left + screen_width) / 2.0, box.left + width / 2.0))
    wishes.push(Wish { index, anchor, width })
  }

  // The labels slide from one thing's arrangement to the next's.
  (lower, upper, share) = between(boxes.size, focus)
  (from, to) = (right_edges(wishes, lower), right_edges(wishes, upper))
  var labels = List<Label>(), free_until = F64.infinity()
  for at, Wish { index, anchor, width } in reverse wishes {
    right = min(from[at] + (to[at] - from[at]) * share, free_until)
    free_until = right - width

    // A label fades as its thing shrinks to a speck, and as it's pushed off either side.
    overhang = max(-free_until, right - screen_width)
    fading = min(boxes[index].size / least_labeled - 1.0, 1.5 - overhang / 20.0)
    opacity = if labels_all { 1.0 } else { min(fading, 1.0) }
    if opacity > 0.0 {
      labels.push(Label { index, left: free_until, right, anchor, opacity })
    }
  }

  labels
}

// Where a label would be if it had the ground to itself.
data Wish { index: Int, anchor: F64, width: F64 }

// Larger things choose first, and a label that finds its place taken moves to the left. But the one
// in focus stays on the screen and under its thing, and those after it move right to let it.
fn right_edges(wishes: [Wish], focus: Int) -> List<F64> {
  var edges = List<F64>(), reserved = -F64.infinity()
  for Wish { index, anchor, width } in wishes {
    reserved = if index == focus { max(width, anchor + least_reach) } else { reserved + width }
    edges.push(max(anchor + width / 2.0, reserved))
  }

  for at in reverse 1..edges.size {
    edges[at - 1] = min(edges[at - 1], edges[at] - wishes[at].width)
  }

  edges
}
