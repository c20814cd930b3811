// The whole ladder at a glance, with a mark for each thing. It's also a slider.
import icons { Icon }
import ../rules/thing { highest_power, lowest_power }
import ../rules/wording { power_text }
import ../state/scene

fn percent(power: F64) -> F64 {
  100.0 * (power - F64(lowest_power)) / F64(highest_power - lowest_power)
}

pub view Ruler() {
  live power = scene.power.round_to(1)

  <nav aria-label="Zoom">
    <button
      class="icon ghost"
      aria-label="Smaller"
      data-tip="Smaller"
      data-tip-keys="←"
      on.click={scene.step(-1)}
    >
      <Icon name={icons.zoom_in}/>
    </button>
    <div class="track">
      <svg aria-hidden="true">
        <Rungs/>
        for thing in scene.things key thing.id {
          x = percent(thing.length.meters().log10())
          if thing.is_addition() {
            <circle class="ours" cx="{x}%" cy="7" r="4"/>
          } else {
            <circle cx="{x}%" cy="24" r="1.5"/>
          }
        }
      </svg>
      <input
        type="range"
        aria-label="Power of ten, in meters"
        min={lowest_power}
        max={highest_power}
        step="0.1"
        value={@power}
        on.input={scene.jump_to_power(value)}
        on.keydown.left={event.stop_propagation()}
        on.keydown.right={event.stop_propagation()}
      />
    </div>
    <button
      class="icon ghost"
      aria-label="Larger"
      data-tip="Larger"
      data-tip-keys="→"
      on.click={scene.step(1)}
    >
      <Icon name={icons.zoom_out}/>
    </button>
  </nav>
}

// The ruler is drawn as a ladder on its side, with a rung at each power of ten.
view Rungs() {
  for y in [16, 32] { <line x2="100%" y1={y} y2={y}/> }
  for power in lowest_power..=highest_power {
    x = percent(F64(power))
    is_named = power % 5 == 0
    <line x1="{x}%" x2="{x}%" y1="16" y2={if is_named { 38 } else { 32 }}/>
    if is_named {
      <text x="{x}%" y="53">
        {if power == 0 { "1 m" } else { power_text(power) }}
      </text>
    }
  }
}
