// People, animals and plants.
import ./parts { Around }

pub view Person() {
  <path d="M7 52h20l-1 44h-7l-2-34-2 34H8z" fill="#232c55"/>
  <path class="ink" d="M8 95h7v5H4q0-4 4-5zM26 95h-7v5h11q0-4-4-5z"/>
  <g fill="#c98d62">
    <rect x="14.5" y="13" width="5" height="7"/>
    <ellipse cx="17" cy="9" rx="6.2" ry="7.2"/>
    <circle cx="2.6" cy="53" r="2.6"/>
    <circle cx="31.4" cy="53" r="2.6"/>
  </g>
  <path d="M13 18q4 4 8 0 9 0 10 8l3 25h-5l-2-19v23H7V32L5 51H0l3-25q1-8 10-8z"/>
  <path class="ink" d="M10.5 9Q9 0 17 0t6.5 9Q22 5 19 4q-5 3-8.5 5z"/>
  <path class="ink-line" d="M14.6 9v.6M19.4 9v.6M15 12.5q2 1.6 4 0" stroke-width="0.9"/>
}

pub view Dog() {
  <path
    class="line"
    d="M20 42 10 24M22 52l-4 18 2 17.7M31 54l1 33.7M58 56v31.7M68 54l2 33.7"
    stroke-width="4.5"
  />
  <path class="line" d="M20 88h4M32 88h4M58 88h4M70 88h4" stroke-width="4"/>
  <rect x="18" y="39" width="48" height="17" rx="8"/>
  <path d="M62 36 70 14l14 2 13 5q3 7-5 8l-12 1-4 14z"/>
  for i, (x, y, radius) in poodle_puffs key i { <circle cx={x} cy={y} r={radius}/> }
  <ellipse cx="70" cy="26" rx="7" ry="11"/>
  <ellipse class="shade" cx="70" cy="26" rx="7" ry="11"/>
  <path
    class="shade"
    d="M44.4 54a18 18 0 0 0 33.2 0Q61 67 44.4 54zM14.1 52a12 12 0 0 0 21.8 0Q25 60 14.1 52z"
  />
  <circle class="ink" cx="83" cy="19.5" r="1.6"/>
  <circle class="ink" cx="97.5" cy="22.5" r="2.5"/>
  <path d="M74 9l-7-5v9zM74 9l7-5v9z" fill="#f0628f"/>
}

const poodle_puffs: List<(Int, Int, Int)> = [
  (8, 21, 8), (25, 47, 12), (61, 47, 18), (75, 10, 10), (19, 79, 6), (32, 79, 6), (58, 79, 6),
  (70, 79, 6),
]

pub view Cat() {
  <path class="line" d="M22 38C2 36 14 14 2.75 6" stroke-width="5.5"/>
  <path d="M17 44q0-16 20-15l34-1 11 10-3 35q5 1 4 5H71l-3-22-3 17q4 1 3 5H58V56l-18-1-3 18q5 1 4 5H31l-1-18-7 13q4 1 3 5H16z"/>
  <path d="M70 20 71 0l10 9h8l10-9 1 20q0 15-15 15T70 20z"/>
  <path class="shade" d="M33 29l4 14 3-14zM45 29l4 15 3-15zM57 28.5l3 13 4-13z"/>
  <path
    class="ink-line"
    d="M79 18v2.5M92 18v2.5M82 27q3 2 3.5-2.5.5 4.5 3.5 2.5"
    stroke-width="1.8"
  />
}

pub view Bird() {
  <path class="ink-line" d="M52 56l2 15h7M62 55l3 16h7" stroke-width="2"/>
  <path d="M87 11l13 5-13 5z" fill="#f7b13c"/>
  <path d="M0 30l30 2q20-4 27-19Q62 0 74 0q16 1 15 20 0 38-34 39-18 0-29-15L3 40z"/>
  <path class="shine" d="M89 22q-2 36-34 37 20-12 20-32z"/>
  <path class="shade" d="M26 35q20-2 30-12 12 4 7 16-12 16-37-4z"/>
  <circle class="ink" cx="78" cy="13" r="2.4"/>
}

pub view Fish() {
  <path d="M0 8q14 3 24 14 8-8 16-11L46 0q14 1 22 8 22 4 32 19-12 17-38 18l-14 7-2-9q-12-3-22-12Q14 42 0 45q8-18 0-37z"/>
  <path class="shine" d="M40 11q7 15 1 30l9 3q7-18 0-36zM64 8q7 18 0 37l8-1q7-17 0-35z"/>
  <circle cx="85" cy="23" r="4" fill="white"/>
  <circle class="ink" cx="86" cy="23" r="2.2"/>
}

pub view Bug() {
  <path
    class="ink-line"
    d="M22 48l-6 12.8h-5M44 48v12.8h5M64 48l7 12.8h5M88 30q2-12 10.8-14M83 29q-1-12 5-18"
    stroke-width="2.4"
  />
  <circle class="ink" cx="82" cy="39" r="13"/>
  <path d="M0 46C0 18 18 0 41 0s40 18 40 46q0 5-5 5H5q-5 0-5-5z"/>
  <path class="ink-line" d="M16 36h0M36 17h0M43 38h0M60 19h0M68 39h0" stroke-width="12"/>
  <path class="shine" d="M9 25Q15 9 29 6 19 14 13 26z"/>
  <circle cx="88" cy="37" r="3" fill="white"/>
}

const whale_body = "M0 0q7 1 11 7 8 1 16-1l1-3 4 2Q60-1 82 3q14 2 18 7-4 10-30 10l-14 4 4-4Q30 19 11 11q-4 4-10 5 5-7-1-16z"

// It's shaded all over, so that it shows against a blue sky.
pub view Whale() {
  <path d={whale_body}/>
  <path class="ink" d={whale_body} opacity="0.5"/>
  <path class="shine" d="M100 10q-4 10-30 10-18 0-32-2.5 26 0 42-5z"/>
  <path class="ink-line" d="M99 10.3Q88 13 80 12.5" stroke-width="0.4"/>
  <circle class="ink" cx="78" cy="10.5" r="0.8"/>
}

pub view Flower() {
  <path
    class="leaf"
    d="M20.5 36h3v64h-3zM22 82Q4 80 3 60q17 3 19 22zM22 72q2-18 19-20-1 18-19 20z"
  />
  <g transform="translate(-28 -28)">
    <Around count={12}><ellipse cx="50" cy="37" rx="3.8" ry="9"/></Around>
  </g>
  <circle class="wood" cx="22" cy="22" r="7.5"/>
}

pub view Tree() {
  <path class="wood" d="M33 50h10q-1 38 5 50H28q6-12 5-50z"/>
  <circle cx="38" cy="23" r="23"/>
  <circle cx="20" cy="45" r="20"/>
  <circle cx="56" cy="45" r="20"/>
  <circle cx="38" cy="52" r="18"/>
  <path class="shade" d="M2 53a20 20 0 0 0 23 11.4 18 18 0 0 0 26 0A20 20 0 0 0 76 44Q48 68 2 53z"/>
  <path class="shine" d="M21 22q2-15 17-16-11 6-13 17z"/>
}
