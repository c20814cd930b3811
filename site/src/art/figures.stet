// Each shape is drawn once, from the origin and with a longest side of 100, and is used by name
// wherever it's needed. Its main parts take the current color.
import ../rules/shapes { Color, Shape }

pub view Figure(shape: Shape, paint: Color, ...g) {
  <g ...><use href="#shape-{shape.name}" style.color={paint.css}/></g>
}

// The page draws this once.
pub view FigureLibrary() {
  <svg class="sr-only" aria-hidden="true">
    <defs>
      for shape in Shape.all {
        <g id="shape-{shape.name}" class="art"><Drawing shape={shape}/></g>
      }
    </defs>
  </svg>
}

view Drawing(shape: Shape) {
  <rect width={shape.width} height={shape.height} rx="4"/>
}
