// Shows how many of one thing span the next, by laying them along it.
import ../art/figures { Figure }
import ../rules/difference { difference }
import ../rules/notation { length_text }
import ../rules/spanning { Patch, Row, least_copied }
import ../state/scene { Laying }
import ../state/units

// Whether this thing has given up its place to a stack of its copies.
pub fn is_stacked(index: Int) -> Bool {
  scene.laying is some(laying)
    and laying.part == index
    and scene.things[laying.whole].entry.shape.is_tall()
    and scene.bounds[index].size >= least_copied
}

pub view Copies(laying: Laying) {
  live part = scene.things[laying.part]
  live whole = scene.things[laying.whole]
  live whole_box = scene.bounds[laying.whole]
  live is_upright = @whole.entry.shape.is_tall()
  live row =
    Row(scene.bounds[laying.part], @part.entry.shape, @whole_box, @is_upright, scene.viewport)
  live extra = difference(@part.length, @whole.length)
  live laid = laying.shown * @row.length
  live width = if @is_upright { @row.size } else { @laid }
  live height = if @is_upright { @laid } else { @row.size }

  <clipPath id="laid">
    <rect x={@row.left} y={@row.bottom - @height} width={@width} height={@height}/>
  </clipPath>
  <g clip-path="url(#laid)">
    for i, pose in @row.poses() key i {
      if i > 0 and @extra is not none { continue }
      <Figure
        class="copy"
        shape={@part.entry.shape}
        paint={@part.entry.color}
        transform="translate({pose.x} {pose.y}) rotate({pose.degrees}) scale({@row.size / 100.0})"
      />
    }
  </g>
  if @extra is some(length) and @row.remainder() is some(patch) {
    <g class="difference" opacity={laying.shown}>
      <Difference
        patch={patch}
        is_upright={@is_upright}
        reach={@whole_box.middle()}
        size={length_text(length, units.system)}
      />
    </g>
  }
  <g fill="none" stroke="#ffc94d" stroke-width="2">
    if @is_upright {
      <path d="M{@row.left} {scene.viewport.ground()}h-5v{-@laid}h5"/>
    } else {
      <path d="M{@row.left} {scene.viewport.ground()}v5h{@laid}v-5"/>
    }
  </g>
}

// The patch is at true scale, so it has no outline, and may be too thin to see. The dashes show
// where it ends, and beside a tall thing they go on to its top, at `reach`.
view Difference(patch: Patch, is_upright: Bool, reach: F64, size: Str) {
  live right = patch.x + patch.width

  <rect x={patch.x} y={patch.y} width={patch.width} height={patch.height}/>
  if is_upright {
    <path d="M{patch.x} {patch.y}H{reach}"/>
    <text x={patch.x + patch.width / 2.0} y={patch.y - 6.0} text-anchor="middle">{size}</text>
  } else {
    <path d="M{@right} {patch.y}V{scene.viewport.ground()}"/>
    <text x={@right} y={patch.y - 6.0} text-anchor="end">{size}</text>
  }
}
