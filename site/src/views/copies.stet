// Shows how many of one thing span the next, by laying them along it.
import ../art/figures { Figure }
import ../rules/spanning { Row }
import ../state/scene

// `index` is that of the smaller thing, and `shown` is the share of the row that has been laid.
pub view Copies(index: Int, shown: F64) {
  live part = scene.things[index].entry
  live size = scene.bounds[index].size
  live row = Row(scene.bounds[index + 1], scene.things[index + 1].entry.shape, scene.viewport)
  live laid = shown * @row.length
  live width = if @row.is_upright { max(@size, 3.0) } else { @laid }
  live height = if @row.is_upright { @laid } else { max(@size, 3.0) }

  <clipPath id="laid">
    <rect x={@row.left} y={@row.bottom - @height} width={@width} height={@height}/>
  </clipPath>
  <g clip-path="url(#laid)">
    for i, pose in @row.poses(@part.shape, @size) key i {
      <Figure
        class="copy"
        shape={@part.shape}
        paint={@part.color}
        transform="translate({pose.x} {pose.y}) rotate({pose.degrees}) scale({@size / 100.0})"
      />
    }
  </g>
  <g fill="none" stroke="#ffc94d" stroke-width="2">
    if @row.is_upright {
      <path d="M{@row.left} {@row.bottom}h-5v{-@laid}h5"/>
    } else {
      <path d="M{@row.left} {@row.bottom}v5h{@laid}v-5"/>
    }
  </g>
}
