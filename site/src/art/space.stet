// Things that are seen from space, or through a telescope.
import ./parts { Around, Sphere }
import ./scatter

pub view Hurricane() {
  <circle cx="50" cy="50" r="50" fill="#2f74c0" opacity="0.6"/>
  <Around count={4}><path class="line" d={scatter.arm()} stroke-width="5.5" opacity="0.8"/></Around>
  <circle class="line" cx="50" cy="50" r="14" stroke-width="20" opacity="0.8"/>
  <circle cx="50" cy="50" r="3.5" fill="#2f74c0"/>
}

pub view Moon() {
  <Sphere>
    <path class="shade" d="M18 34q6-18 24-16 8 8-2 16 2 12-8 14 2 12-8 12-12-8-6-26z"/>
    <path class="ink-line" d="M58 28h0M68 42h0" stroke-width="17" opacity="0.22"/>
    <path class="ink-line" d="M84 38h0M46 80h0M76 62h0M42 62h0" stroke-width="9" opacity="0.22"/>
  </Sphere>
}

pub view Earth() {
  <Sphere>
    <path
      class="leaf"
      d="M12 20q12-12 30-11l8 9-7 5-3 11-9 3 2 8 8 5q14-3 24 10-2 12-12 18l-6 15q-7-8-5-22-8-8-4-17L24 44Q14 34 12 20z"
    />
    <path class="leaf" d="M76 11q16 10 21 27 4 17-4 30l-4-16q-14 0-13-12l8-10-10-5z"/>
    <path d="M36 2.5q14-4.5 28 0l-3 9-9-4z" fill="white"/>
    <path
      class="pale-line"
      d="M10 58h16M16 65h14M52 32h14M64 78h12"
      stroke-width="3.5"
      opacity="0.7"
    />
  </Sphere>
}

pub view Planet() {
  <Sphere>
    <path class="shade" d="M4.2 30h91.6l3.2 10H1zM1 60h98l-3.2 10H4.2zM14.3 85h71.4L80 90H20z"/>
    <path class="shine" d="M14.3 15h71.4l4.3 5H10zM.2 46h99.6v8H.2z"/>
    <ellipse class="shade" cx="64" cy="72" rx="8" ry="5"/>
  </Sphere>
}

pub view Saturn() {
  <path d="M0 21a50 12 0 0 1 100 0H80a30 6 0 0 0-60 0z" fill="#d8c9a8"/>
  <Sphere y={21.0} radius={21.0}/>
  <path d="M0 21a50 12 0 0 0 100 0H80a30 6 0 0 1-60 0z" fill="#d8c9a8"/>
  <path class="ink-line" d="M7 21a43 10 0 0 0 86 0" stroke-width="0.5" opacity="0.6"/>
}

pub view Star() {
  <circle cx="50" cy="50" r="50"/>
  <path class="pale-line" d={scatter.disk(1, 500, 0.5)} stroke-width="1.8" opacity="0.14"/>
  <circle cx="50" cy="50" r="50" fill="url(#glow)" opacity="0.85"/>
}

pub view Orbit() {
  <circle cx="50" cy="50" r="50" opacity="0.1"/>
  <circle class="line" cx="50" cy="50" r="49.5"/>
  <circle cx="50" cy="50" r="2" fill="url(#glow)"/>
}

pub view LongOrbit() {
  <ellipse cx="50" cy="26" rx="50" ry="26" opacity="0.1"/>
  <ellipse class="line" cx="50" cy="26" rx="49.5" ry="25.5"/>
  <circle cx="7.5" cy="26" r="1.5" fill="url(#glow)"/>
}

pub view Bubble() {
  <circle cx="50" cy="50" r="50" opacity="0.14"/>
  <path class="line" d={scatter.disk(2, 900, 0.14)} stroke-width="0.7"/>
  <circle cx="50" cy="50" r="2" fill="url(#glow)"/>
}

pub view Beam() {
  <path d="M0 0h1v10H0zM93 0l7 5-7 5z"/>
  <path class="line" d="M2 5h91" stroke-width="1.5" stroke-dasharray="3 3.3"/>
}

pub view Nebula() {
  for tilt in [-40, -20, 0, 25, 50] {
    <ellipse
      cx="50"
      cy="40"
      rx={50 - tilt.abs() / 6}
      ry="24"
      transform="rotate({tilt} 50 40)"
      opacity="0.22"
    />
  }
  <ellipse cx="50" cy="40" rx="26" ry="40" fill="#a98bf5" opacity="0.25"/>
  <circle cx="50" cy="40" r="24" fill="url(#glow)"/>
  <path class="pale-line" d={scatter.disk(3, 70, 0.7)} transform="translate(12 2) scale(0.76)"/>
}

pub view Cluster() {
  <circle cx="50" cy="50" r="50" fill="url(#glow)" opacity="0.6"/>
  <path class="line" d={scatter.disk(4, 800, 1.0)} stroke-width="0.8"/>
  <path class="pale-line" d={scatter.disk(5, 400, 1.3)} stroke-width="0.6"/>
}

pub view Galaxy() {
  <circle cx="50" cy="50" r="50" opacity="0.1"/>
  <Around count={2}>
    <path class="line" d={scatter.arm()} stroke-width="10" opacity="0.16"/>
    <path class="line" d={scatter.arm()} stroke-width="5" opacity="0.22"/>
    <path class="line" d={scatter.arm_stars(6, 300)} stroke-width="0.9"/>
    <path class="pale-line" d={scatter.arm_stars(7, 250)} stroke-width="0.5"/>
  </Around>
  <circle cx="50" cy="50" r="24" fill="url(#glow)"/>
}

pub view Galaxies() {
  <circle cx="50" cy="50" r="50" opacity="0.1"/>
  <path class="line" d={scatter.disk(8, 90, 0.75)} stroke-width="2" opacity="0.6"/>
  <path class="pale-line" d={scatter.disk(8, 90, 0.75)} stroke-width="0.8"/>
  <ellipse cx="41" cy="54" rx="6" ry="3" fill="url(#glow)"/>
  <ellipse cx="62" cy="43" rx="4" ry="6" fill="url(#glow)"/>
}

pub view Web() {
  <circle cx="50" cy="50" r="50" opacity="0.1"/>
  <path class="line" d={scatter.threads(9, 16)} stroke-width="1.8" opacity="0.45"/>
  <path class="pale-line" d={scatter.threads(9, 10)} stroke-width="0.45"/>
}
