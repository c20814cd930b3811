// The words that are drawn in the scene.
import ../rules/amount { Amount }
import ../rules/labels { label_top }
import ../rules/length { Length, Measure }
import ../rules/notation { length_text }
import ../rules/systems { round_down }
import ../state/labeling
import ../state/scene
import ../state/units

// Why a thing of this many pixels has a label but no picture.
fn excuse(pixels: F64) -> Text? {
  if pixels < scene.least_drawn { return "too small to see" }
  if pixels > scene.most_drawn { return "too large to fit" }
  none
}

pub view Labels() {
  <g transform="translate(0 {scene.viewport.ground()})">
    for label in labeling.placed key label.index {
      words = labeling.texts[label.index]
      <g class="label" class.ours={scene.things[label.index].is_addition()} opacity={label.opacity}>
        <path d="M{label.anchor} 3v6L{label.middle()} 20V{label_top}"/>
        <text class="name" x={label.middle()} y="41">{words.name}</text>
        <text class="size" x={label.middle()} y="59">
          {excuse(scene.bounds[label.index].size) else words.size}
        </text>
      </g>
    }
  </g>
}

// The length of the longest round bar that fits in this many meters.
fn bar_length(room: F64) -> Length {
  exponent = room.log10().floor().to_int_clamped() - 1
  digits = (room / F64.from_decimal(1, exponent)).to_int_clamped()
  round_down(Measure { amount: Amount { digits, exponent }, unit: :meter }.length(), units.system)
}

pub view ScaleBar() {
  live length = bar_length(130.0 / scene.lens.pixels_per_meter)
  live pixels = @length.meters() * scene.lens.pixels_per_meter

  <g class="scale-bar" transform="translate({scene.viewport.width / 2.0 - 77.0} 14)">
    <rect width="154" height="46" rx="10"/>
    <text x="77" y="20">{length_text(@length, units.system)}</text>
    <path d="M{77.0 - @pixels / 2.0} 29v6h{@pixels}v-6"/>
  </g>
}
