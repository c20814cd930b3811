// Pieces that several drawings share.

pub view Gradients() {
  <radialGradient id="roundness" cx="0.35" cy="0.3" r="0.8">
    <stop offset="0" stop-color="white" stop-opacity="0.45"/>
    <stop offset="0.45" stop-color="white" stop-opacity="0"/>
    <stop offset="0.46" stop-color="#140c2e" stop-opacity="0"/>
    <stop offset="1" stop-color="#140c2e" stop-opacity="0.55"/>
  </radialGradient>
  <radialGradient id="glow">
    <stop offset="0" stop-color="white"/>
    <stop offset="0.35" stop-color="#fff6dc" stop-opacity="0.55"/>
    <stop offset="1" stop-color="#fff6dc" stop-opacity="0"/>
  </radialGradient>
}

// Its children are markings, which go under the shading.
pub view Sphere(x: F64 = 50.0, y: F64 = 50.0, radius: F64 = 50.0, children: view()) {
  <circle cx={x} cy={y} r={radius}/>
  children()
  <circle cx={x} cy={y} r={radius} fill="url(#roundness)"/>
}

// Repeats its children evenly around the middle of the drawing.
pub view Around(count: Int, children: view()) {
  for i in 0..count {
    <g transform="rotate({360.0 * F64(i) / F64(count)} 50 50)">children()</g>
  }
}
