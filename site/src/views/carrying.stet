// What follows the pointer while a thing is being dragged.
import ../art/figures { Figure }
import ../rules/names { mid_sentence }
import ../state/carry
import ../state/classroom
import ../state/scene

// The thing itself goes in the scene, at true scale, unless it would hide everything else.
pub view CarriedFigure() {
  if carry.carried is some(thing) and carry.stage_point is some((x, y)) {
    size = thing.length.meters() * scene.lens.pixels_per_meter
    shape = thing.entry.shape
    if scene.least_drawn <= size <= scene.viewport.width {
      <Figure
        class="carried"
        opacity="0.85"
        shape={shape}
        paint={thing.entry.color}
        transform="translate({x} {y}) scale({size / 100.0}) translate({-shape.width / 2} {-shape.height / 2})"
      />
    }
  }
}

pub view CarriedTag() {
  if carry.carried is some(thing) {
    <div class="tag" style.left="{carry.pointer.0}px" style.top="{carry.pointer.1}px">
      <b>{thing.entry.name}</b>
      if carry.target is some(id) and classroom.ladder.find(id) is some(other) {
        <span>"Let go to stand it beside {mid_sentence(other.entry)}"</span>
      } else {
        <span>"Drag it to anything in the scene or the list"</span>
      }
    </div>
  }
}
