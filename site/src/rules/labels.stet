// Where the names go, in a single row along the ground.
import ./camera { Bounds }

// A thing gets its label once it's this many pixels across.
const least_labeled = 7.0

// `index` is that of the thing, and `anchor` is the point under it that the label is tied to.
pub data Label { index: Int, left: F64, right: F64, anchor: F64, opacity: F64 }

pub fn Label.middle(self) -> F64 { (@left + @right) / 2.0 }

// Larger things choose first, and a label that finds its place taken moves to the left.
pub fn place_labels(
  boxes: [Bounds],
  widths: [F64],
  screen_width: F64,
  labels_all: Bool = false,
) -> List<Label> {
  var labels = List<Label>(), free_until = F64.infinity()
  for index, box in reverse boxes {
    if box.left > screen_width or box.right < 0.0 { continue }

    // The label of a thing that's coming into view slides in with its near edge.
    width = widths[index]
    anchor = min(box.middle(), max((box.left + screen_width) / 2.0, box.left + width / 2.0))
    right = min(anchor + width / 2.0, free_until)
    free_until = right - width

    // A label fades as its thing shrinks to a speck, and as it's pushed off either side.
    overhang = max(-free_until, right - screen_width)
    fading = min(box.size / least_labeled - 1.0, 1.5 - overhang / 20.0)
    opacity = if labels_all { 1.0 } else { min(fading, 1.0) }
    if opacity > 0.0 {
      labels.push(Label { index, left: free_until, right, anchor, opacity })
    }
  }

  labels
}
