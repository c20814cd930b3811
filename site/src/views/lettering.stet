// The words that are drawn in the scene.
import ../rules/amount { Amount }
import ../rules/labels { place_labels }
import ../rules/length { Length, Measure }
import ../rules/thing { Thing }
import ../rules/wording { round_down }
import ../state/scene
import ../state/units

// Text isn't measured, so these widths are generous. They're in pixels.
const name_letter_width = 8.2
const size_letter_width = 6.6
const excuse_width = 115.0

data Wording { name: Text, size: Text }

fn word(thing: Thing, most_letters: Int) -> Wording {
  var name = ""
  for letter in thing.entry.name.chars {
    if name.char_count() == most_letters {
      name.add("…")
      break
    }

    name.push_char(letter)
  }

  Wording { name, size: units.text(thing.length) }
}

// In a comparison, an excuse may take the place of the size.
fn Wording.width(self) -> F64 {
  width = max(name_letter_width * F64(@name.char_count() + 2), size_letter_width * F64(@size.char_count() + 2))
  if scene.is_comparing { max(width, excuse_width) } else { width }
}

// Why a thing of this many pixels has a label but no picture.
fn excuse(pixels: F64) -> Text? {
  if pixels < scene.least_drawn { return "too small to see" }
  if pixels > scene.most_drawn { return "too large to fit" }
  none
}

pub view Labels() {
  live most_letters = if scene.viewport.width < 600.0 { 16 } else { 30 }
  live wordings = scene.things.map(thing => word(thing, @most_letters))
  live widths = @wordings.map(wording => wording.width())

  <g transform="translate(0 {scene.viewport.ground()})">
    for label in place_labels(
      scene.bounds,
      @widths,
      scene.viewport.width,
      if scene.is_comparing { 0.0 } else { scene.position },
      labels_all: scene.is_comparing,
    )
        key label.index {
      <g class="label" class.ours={scene.things[label.index].is_addition()} opacity={label.opacity}>
        <path d="M{label.anchor} 3v6L{label.middle()} 20v4"/>
        <text class="name" x={label.middle()} y="41">{@wordings[label.index].name}</text>
        <text class="size" x={label.middle()} y="59">
          {excuse(scene.bounds[label.index].size) else @wordings[label.index].size}
        </text>
      </g>
    }
  </g>
}

// The length of the longest round bar that fits in this many meters.
fn bar_length(room: F64) -> Length {
  exponent = room.log10().floor().to_int_clamped() - 1
  digits = (room / F64.from_decimal(1, exponent)).to_int_clamped()
  round_down(Measure { amount: Amount { digits, exponent }, unit: :meter }.length(), units.system)
}

pub view ScaleBar() {
  live length = bar_length(130.0 / scene.lens.pixels_per_meter)
  live pixels = @length.meters() * scene.lens.pixels_per_meter

  <g class="scale-bar" transform="translate({scene.viewport.width / 2.0 - 77.0} 14)">
    <rect width="154" height="46" rx="10"/>
    <text x="77" y="20">{units.text(@length)}</text>
    <path d="M{77.0 - @pixels / 2.0} 29v6h{@pixels}v-6"/>
  </g>
}
