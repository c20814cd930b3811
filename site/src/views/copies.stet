// Shows how many of one thing span the next, by laying them along it.
import ../art/figures { Figure }
import ../rules/spanning { Row, least_copied }
import ../state/scene

// Whether this thing has given up its place to a stack of its copies.
pub fn is_stacked(index: Int) -> Bool {
  scene.laying?.0 == index
    and scene.things[index + 1].entry.shape.is_tall()
    and scene.bounds[index].size >= least_copied
}

// `index` is that of the smaller thing, and `shown` is the share of the row that has been laid.
pub view Copies(index: Int, shown: F64) {
  live part = scene.things[index].entry
  live is_upright = scene.things[index + 1].entry.shape.is_tall()
  live row =
    Row(scene.bounds[index], @part.shape, scene.bounds[index + 1], @is_upright, scene.viewport)
  live laid = shown * @row.length
  live width = if @is_upright { @row.size } else { @laid }
  live height = if @is_upright { @laid } else { @row.size }

  <clipPath id="laid">
    <rect x={@row.left} y={@row.bottom - @height} width={@width} height={@height}/>
  </clipPath>
  <g clip-path="url(#laid)">
    for i, pose in @row.poses() key i {
      <Figure
        class="copy"
        shape={@part.shape}
        paint={@part.color}
        transform="translate({pose.x} {pose.y}) rotate({pose.degrees}) scale({@row.size / 100.0})"
      />
    }
  </g>
  <g fill="none" stroke="#ffc94d" stroke-width="2">
    if @is_upright {
      <path d="M{@row.left} {scene.viewport.ground()}h-5v{-@laid}h5"/>
    } else {
      <path d="M{@row.left} {scene.viewport.ground()}v5h{@laid}v-5"/>
    }
  </g>
}
