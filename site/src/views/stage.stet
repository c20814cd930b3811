// The scene itself.
import page
import extra/gestures
import ../art/figures { Figure }
import ../state/scene
import ./backdrop { Backdrop }
import ./copies { Copies }
import ./lettering { Labels, ScaleBar }

pub view Stage() {
  var pointers = gestures.Pointers.new()

  task measure {
    await page.watch_rect("#stage", found => if found is some(rect) {
      scene.resize(rect.width, rect.height)
    })
  }

  <svg
    id="stage"
    role="img"
    aria-label="The scene"
    on.pointerdown={if event.button == 0 { @pointers.press(event) }}
    on.pointermove={if @pointers.move(event) is some(motion) { follow(motion) }}
    on.pointerup={
      if @pointers.lift(event) and scene.thing_at(event.x, event.y) is some(id) { scene.visit(id) }
    }
    on.pointercancel={@pointers.cancel(event)}
    on.wheel.prevent={follow(gestures.wheel(event, always_zooms: true))}
  >
    <Backdrop/>
    for i, thing in scene.things key thing.id {
      box = scene.bounds[i]
      if scene.is_in_view(box) {
        <Figure
          class="thing"
          class.spanned={scene.is_comparing and i == 1}
          data-name={thing.entry.name}
          shape={thing.entry.shape}
          paint={thing.entry.color}
          transform="translate({box.left} {box.top}) scale({box.size / 100.0})"
        />
      }
    }
    if scene.is_comparing { <Copies index={0}/> }
    <Labels/>
    <ScaleBar/>
  </svg>
}

// Zooming out and dragging to the left both climb the ladder.
fn follow(motion: gestures.Motion) {
  scene.move_by(-motion.scale.ln() - 3.0 * motion.dx / scene.viewport.width)
}
