// The scene itself.
import page
import extra/gestures
import ../art/figures { Figure }
import ../rules/camera { Viewport }
import ../state/carry
import ../state/picking
import ../state/scene
import ./backdrop { Backdrop }
import ./carrying { CarriedFigure }
import ./copies { Copies, is_stacked }
import ./lettering { Labels, ScaleBar }

var pointers = gestures.Pointers.new()
var is_over_thing = false

pub live is_pressed = @pointers.count() > 0

pub view Stage() {
  task measure {
    await page.watch_rect("#stage", found => if found is some(rect) {
      if viewport_of(rect) is some(viewport) { scene.resize(viewport) }
    })
  }

  <svg
    id="stage"
    role="img"
    aria-label="The scene"
    class.over-thing={@is_over_thing}
    on.pointerdown={press(event)}
    on.pointermove={move(event)}
    on.pointerup={lift(event)}
    on.pointercancel={
      @pointers.cancel(event)
      carry.cancel()
    }
    on.wheel.prevent={follow(gestures.wheel(event, always_zooms: true))}
  >
    <Backdrop/>
    for i, thing in scene.things key thing.id {
      box = scene.bounds[i]
      if scene.is_in_view(box) {
        if carry.target == thing.id {
          <rect
            class="target"
            x={box.left - 6.0}
            width={box.right - box.left + 12.0}
            height={scene.viewport.ground()}
          />
        }
        <Figure
          class="thing"
          class.lifted={carry.carried?.id == thing.id}
          class.stacked={is_stacked(i)}
          data-name={thing.entry.name}
          shape={thing.entry.shape}
          paint={thing.entry.color}
          transform="translate({box.left} {box.top}) scale({box.size / 100.0})"
        />
      }
    }
    if scene.laying is some(laying) { <Copies laying={laying}/> }
    <CarriedFigure/>
    <Labels/>
    <ScaleBar/>
  </svg>
}

fn viewport_of(stage: page.Rect) -> Viewport? {
  var covered = 0.0

  // The caption is either over the top left of the scene, or else below it.
  if page.rect(".caption") is some(caption) and caption.overlaps(stage) {
    covered = caption.x + caption.width - stage.x
  }

  Viewport.of(stage.width, stage.height, covered: covered)
}

fn press(event: PointerEvent) {
  if event.button != 0 { return }
  @pointers.press(event)

  // A second finger makes it a pinch.
  carry.cancel()
  if @pointers.count() == 1 and picking.thing_at(event.x, event.y) is some(id) {
    carry.pick_up(id, event)
  }
}

fn move(event: PointerEvent) {
  @is_over_thing = picking.thing_at(event.x, event.y) is not none
  motion = @pointers.move(event)
  if not carry.move(event) and motion is some(step) { follow(step) }
}

fn lift(event: PointerEvent) {
  if @pointers.lift(event) and picking.thing_at(event.x, event.y) is some(id) { scene.look_at(id) }
  carry.drop(event)
}

// Zooming out and dragging to the left both climb the ladder.
fn follow(motion: gestures.Motion) {
  scene.move_by(-motion.scale.ln() - 3.0 * motion.dx / scene.viewport.width)
}
