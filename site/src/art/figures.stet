// Each shape is drawn once, from the origin and with a longest side of 100, and is used by name
// wherever it's needed. Its main parts take the current color.
import ../rules/shapes { Color, Shape }
import ./everyday
import ./landmarks
import ./living
import ./space
import ./tiny
import ./parts { Gradients, Sphere }

pub view Figure(shape: Shape, paint: Color, ...g) {
  <g ...>
    <use
      href="#shape-{shape.name}"
      width={shape.width}
      height={shape.height}
      style.color={paint.css}
    />
  </g>
}

// An icon for a list or a button, which isn't to scale.
pub view Thumbnail(shape: Shape, paint: Color) {
  if shape == :bridge {
    <svg class="thumbnail art" viewBox="0 0 32 32" style.color={paint.css} aria-hidden="true">
      <landmarks.BridgeIcon/>
    </svg>
  } else {
    <svg class="thumbnail" viewBox="0 0 {shape.width} {shape.height}" aria-hidden="true">
      <Figure shape={shape} paint={paint}/>
    </svg>
  }
}

// The page draws this once.
pub view FigureLibrary() {
  <svg class="sr-only" aria-hidden="true">
    <defs>
      <Gradients/>
      for shape in Shape.all {
        // A symbol is clipped, so no drawing can stray outside the room that it's given.
        <symbol id="shape-{shape.name}" class="art" viewBox="0 0 {shape.width} {shape.height}">
          <Drawing shape={shape}/>
        </symbol>
      }
    </defs>
  </svg>
}

view Drawing(shape: Shape) {
  match shape {
    :ball => <Sphere/>
    :box => <everyday.Crate/>
    :grain => <everyday.Grain/>
    :pencil => <everyday.Pencil/>
    :book => <everyday.Book/>
    :apple => <everyday.Apple/>
    :die => <everyday.Die/>
    :snowflake => <everyday.Snowflake/>
    :soccer_ball => <everyday.SoccerBall/>
    :person => <living.Person/>
    :dog => <living.Dog/>
    :cat => <living.Cat/>
    :bird => <living.Bird/>
    :fish => <living.Fish/>
    :bug => <living.Bug/>
    :whale => <living.Whale/>
    :flower => <living.Flower/>
    :tree => <living.Tree/>
    :car => <landmarks.Car/>
    :bus => <landmarks.Bus/>
    :house => <landmarks.House/>
    :school => <landmarks.School/>
    :tower => <landmarks.Tower/>
    :rocket => <landmarks.Rocket/>
    :eiffel_tower => <landmarks.EiffelTower/>
    :bridge => <landmarks.Bridge/>
    :mountain => <landmarks.Mountain/>
    :island => <landmarks.Island/>
    :proton => <tiny.Proton/>
    :nucleus => <tiny.Nucleus/>
    :wave => <tiny.Wave/>
    :atom => <tiny.Atom/>
    :water => <tiny.Water/>
    :buckyball => <tiny.Buckyball/>
    :dna => <tiny.Dna/>
    :antibody => <tiny.Antibody/>
    :virus => <tiny.Virus/>
    :phage => <tiny.Phage/>
    :bacterium => <tiny.Bacterium/>
    :blood_cell => <tiny.BloodCell/>
    :cell => <tiny.Cell/>
    :tardigrade => <tiny.Tardigrade/>
    :hurricane => <space.Hurricane/>
    :moon => <space.Moon/>
    :earth => <space.Earth/>
    :planet => <space.Planet/>
    :saturn => <space.Saturn/>
    :star => <space.Star/>
    :orbit => <space.Orbit/>
    :long_orbit => <space.LongOrbit/>
    :bubble => <space.Bubble/>
    :beam => <space.Beam/>
    :nebula => <space.Nebula/>
    :cluster => <space.Cluster/>
    :galaxy => <space.Galaxy/>
    :galaxies => <space.Galaxies/>
    :web => <space.Web/>
  }
}
