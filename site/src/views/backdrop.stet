// The sky and the ground. The sky's color tells roughly where on the ladder the camera is.
import random
import ../state/scene

data Tint { power: F64, hue: F64, saturation: F64, lightness: F64 }

const tints: List<Tint> = [
  Tint { power: -16.0, hue: 320.0, saturation: 55.0, lightness: 15.0 },
  Tint { power: -10.0, hue: 255.0, saturation: 50.0, lightness: 21.0 },
  Tint { power: -5.0, hue: 182.0, saturation: 62.0, lightness: 20.0 },
  Tint { power: -1.0, hue: 205.0, saturation: 66.0, lightness: 46.0 },
  Tint { power: 3.5, hue: 213.0, saturation: 66.0, lightness: 42.0 },
  Tint { power: 7.0, hue: 230.0, saturation: 58.0, lightness: 11.0 },
  Tint { power: 26.0, hue: 268.0, saturation: 55.0, lightness: 7.0 },
]

fn tint_at(power: F64) -> Tint {
  upper = tints.partition_point(tint => tint.power < power)
  (from, to) = (tints[upper - 1], tints[upper])
  share = (power - from.power) / (to.power - from.power)
  Tint {
    power,
    hue: from.hue + (to.hue - from.hue) * share,
    saturation: from.saturation + (to.saturation - from.saturation) * share,
    lightness: from.lightness + (to.lightness - from.lightness) * share,
  }
}

// Each star is placed by percentages, across and down.
fn scatter_stars() -> List<(F64, F64)> {
  var rng = random.new(1)
  List.filled_by(90, _ => (100.0 * rng.float(), 100.0 * rng.float()))
}

pub view Backdrop() {
  live tint = tint_at(scene.power)
  live night = ((scene.power - 5.0) / 2.0).clamp(0.0, 1.0)
  live ground = scene.viewport.ground()

  <linearGradient id="haze" x2="0" y2="1">
    <stop offset="0.1" stop-color="#dff4ff" stop-opacity="0"/>
    <stop offset="1" stop-color="#dff4ff"/>
  </linearGradient>
  <rect width="100%" height="100%" fill="hsl({@tint.hue} {@tint.saturation}% {@tint.lightness}%)"/>
  <rect width="100%" height={@ground} fill="url(#haze)" fill-opacity={@tint.lightness / 95.0}/>
  if @night > 0.0 {
    <g fill="white" fill-opacity={0.5 * @night}>
      for i, (x, y) in scatter_stars() key i {
        <circle cx="{x}%" cy="{y}%" r={0.5 + 0.3 * F64(i % 3)}/>
      }
    </g>
  }
  <rect y={@ground} width="100%" height="100%" fill="#10142a"/>
  <rect y={@ground} width="100%" height="1" fill="white" fill-opacity="0.25"/>
}
