// Each shape is drawn once, from the origin and with a longest side of 100, and is used by name
// wherever it's needed. Its main parts take the current color.
import ../rules/shapes { Color, Shape }
import ./everyday
import ./living
import ./parts { Gradients, Sphere }

pub view Figure(shape: Shape, paint: Color, ...g) {
  <g ...><use href="#shape-{shape.name}" style.color={paint.css}/></g>
}

// The page draws this once.
pub view FigureLibrary() {
  <svg class="sr-only" aria-hidden="true">
    <defs>
      <Gradients/>
      for shape in Shape.all {
        <g id="shape-{shape.name}" class="art"><Drawing shape={shape}/></g>
      }
    </defs>
  </svg>
}

view Drawing(shape: Shape) {
  match shape {
    :ball => <Sphere/>
    :box => <everyday.Crate/>
    :grain => <everyday.Grain/>
    :pencil => <everyday.Pencil/>
    :book => <everyday.Book/>
    :apple => <everyday.Apple/>
    :die => <everyday.Die/>
    :snowflake => <everyday.Snowflake/>
    :soccer_ball => <everyday.SoccerBall/>
    :person => <living.Person/>
    :dog => <living.Dog/>
    :cat => <living.Cat/>
    :bird => <living.Bird/>
    :fish => <living.Fish/>
    :bug => <living.Bug/>
    :whale => <living.Whale/>
    :flower => <living.Flower/>
    :tree => <living.Tree/>
    else => <rect width={shape.width} height={shape.height} rx="4"/>
  }
}
