// Things that fit on a desk.
import ./parts { Around, Sphere }

pub view Crate() {
  <rect width="100" height="100" rx="5"/>
  <rect class="shade" x="11" y="11" width="78" height="78" rx="2"/>
  <path d="M11 80 80 11h9v9L20 89h-9z"/>
}

pub view Grain() {
  <path d="M0 44 12 16 42 0 76 6 100 34 92 62 64 76H22z"/>
  <path class="shine" d="M12 16 42 0 76 6 60 28 28 34z"/>
  <path class="shade" d="M60 28 76 6 100 34 92 62 64 76 70 52z"/>
  <path class="shade" d="M0 44 34 58 70 52 92 62 64 76H22z"/>
}

pub view Pencil() {
  <rect width="10" height="8" rx="2" fill="#f49ab0"/>
  <rect x="6" width="6" height="8" fill="#c3c9d4"/>
  <rect x="12" width="74" height="8"/>
  <path d="M86 0 100 4 86 8z" fill="#f0d3a4"/>
  <path class="ink" d="M95 2.6 100 4 95 5.4z"/>
  <rect class="shade" x="6" y="5.4" width="80" height="2.6"/>
}

pub view Book() {
  <rect width="72" height="100" rx="4"/>
  <path class="shade" d="M4 0h7v100H4q-4 0-4-4V4q0-4 4-4z"/>
  <path d="M8 87h64v9H8a4.5 4.5 0 0 1 0-9z" fill="#fff8e8"/>
  <rect x="22" y="18" width="39" height="24" rx="2" fill="#fff8e8"/>
  <path class="ink-line" d="M29 26h25M33 34h17" stroke-width="2.5"/>
}

pub view Apple() {
  <path class="wood" d="M44 28Q45 12 38 2l5-2q7 12 6 28z"/>
  <path class="leaf" d="M49 16Q55 0 73 3 68 19 49 16z"/>
  <path d="M46 25C26 10 0 22 0 52c0 24 16 48 32 48q7 0 14-3 7 3 14 3c16 0 32-24 32-48 0-30-26-42-46-27z"/>
  <path class="shade" d="M60 100c16 0 32-24 32-48q0-18-11-27 9 45-21 75z"/>
  <path class="shine" d="M11 54q-1-22 18-24-11 10-12 25z"/>
}

pub view Die() {
  <rect width="100" height="100" rx="16"/>
  <path class="shade" d="M0 78q0 14 16 14h68q16 0 16-14v6q0 16-16 16H16Q0 100 0 84z"/>
  <g transform="translate(0 -4)">
    <circle class="ink" cx="50" cy="50" r="8.5"/>
    <Around count={4}><circle class="ink" cx="27" cy="27" r="8.5"/></Around>
  </g>
}

pub view Snowflake() {
  <g transform="translate(-6 0)">
    <Around count={6}>
      <path
        class="line"
        d="M50 50V1.3M42 8l8 7 8-7M37 17l13 11 13-11M50 37l11.3 6.5"
        stroke-width="2.6"
      />
    </Around>
  </g>
}

pub view SoccerBall() {
  <Sphere>
    <path class="ink" d="M50 33 66.2 44.7 60 63.8H40L33.8 44.7z"/>
    <Around count={5}>
      <path class="ink" d="M50 17 35 7l2-5.3a50 50 0 0 1 26 0L65 7z"/>
      <path class="ink-line" d="M50 33V17M65 7 86.3 22.4" stroke-width="1.3"/>
    </Around>
  </Sphere>
}
