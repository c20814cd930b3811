// Vehicles, buildings and land.

view Wheel(x: F64, y: F64, radius: F64) {
  <circle class="ink" cx={x} cy={y} r={radius}/>
  <circle cx={x} cy={y} r={radius / 2.0} fill="#c3c9d4"/>
}

pub view Car() {
  <path d="M0 17q0-5 12-6Q22 0 38 0h14q10 0 21 11 27 2 27 11v5q0 3-4 3H4q-4 0-4-3z"/>
  <path class="glass" d="M19 12q8-9 21-9v9zM43 3h9q7 0 16 9H43z"/>
  <path class="shade" d="M0 25h100v2q0 3-4 3H4q-4 0-4-3z"/>
  <ellipse cx="95" cy="19" rx="3" ry="2" fill="#fff3b8"/>
  <Wheel x={21.0} y={28.0} radius={8.0}/>
  <Wheel x={79.0} y={28.0} radius={8.0}/>
}

pub view Bus() {
  <path d="M0 3q0-3 4-3h79q3 0 4 4l1 7 9 1q3 1 3 4v8H0z"/>
  for i in 0..8 {
    <rect class="glass" x={3 + 9 * i} y="4" width="7" height="7" rx="1"/>
  }
  <rect class="glass" x="77" y="4" width="7" height="14" rx="1"/>
  <path class="ink-line" d="M1 14h73M1 17h73" stroke-width="0.6"/>
  <Wheel x={22.0} y={23.5} radius={4.5}/>
  <Wheel x={91.0} y={23.5} radius={4.5}/>
}

pub view House() {
  <rect class="wood" x="70" y="6" width="10" height="24"/>
  <rect x="10" y="36" width="80" height="48" fill="#fff1d6"/>
  <path d="M0 40 50 0l50 40zM22 54h18v30H22z"/>
  <path class="shade" d="M10 40h80v4H10z"/>
  <rect x="54" y="53" width="24" height="18" fill="#7db8e8"/>
  <path class="pale-line" d="M66 53v18M54 62h24" stroke-width="1.5"/>
}

pub view School() {
  <path d="M1 20h37v-6l12-7 12 7v6h37v20H1z"/>
  <path
    d="M0 21l3-4h35v4zM62 17h35l3 4H62zM36 14l14-8.5L64 14l-1 1.5L50 8l-13 7.5z"
    fill="#4a4668"
  />
  <path class="shade" d="M36 21h2v19h-2zM62 21h2v19h-2zM1 38.5h98V40H1z"/>
  <path d="M49.7 0h.6v6h-.6zM50 0h5.5L54 1.5 55.5 3H50z" fill="#fff1d6"/>
  for x in [4, 12, 20, 28, 67, 75, 83, 91] {
    <path class="glass" d="M{x} 23.5h5v5h-5zM{x} 31.5h5v5h-5z"/>
  }
  <circle cx="50" cy="18" r="4" fill="#fff1d6"/>
  <path d="M45 40v-8a5 5 0 0 1 10 0v8z" fill="#fff1d6"/>
  <path class="ink-line" d="M50 15.3V18h-2M50 27.3v12.4" stroke-width="0.5"/>
}

pub view Tower() {
  <path d="M0 100v-6h5V78h2V62h2V44h2V28h2V15h1.3L15 0l.7 15H17v19h2v18h2v17h2v15h2v10h5v6z"/>
  <path class="shade" d="M15 0l.7 15H17v19h2v18h2v17h2v15h2v10h5v6H15z"/>
  <path
    class="pale-line"
    d="M13 30v66M10.7 47v49M8.4 65v31M17 38v58M19.5 56v40"
    stroke-width="0.5"
    stroke-dasharray="1.5"
  />
}

pub view Rocket() {
  <path class="ink" d="M5 95h3l1 5H4zM10 95h3l1 5H9z"/>
  <path d="M9 0l.4 7 1.4 3v6l1.2 8v15l1.5 6v42l4.5 8v2H0v-2l4.5-8V45L6 39V24l1.2-8v-6l1.4-3z"/>
  <path class="ink" d="M6 24h6v2.5H6zM6 39h3v6H4.5zM4.5 59h9v3h-9zM4.5 80H9v8H4.5zM9 88h4.5v8H9z"/>
  <path d="M8 67h2v9H8z" fill="#e5484d"/>
  <path class="shade" d="M10.8 16 12 24v15l1.5 6v42l4.5 8v2h-7z"/>
}

pub view EiffelTower() {
  <path
    fill-rule="evenodd"
    d="M19 0l.5 8 1.5 2Q21 66 38 100h-8q-2-13-11-13T8 100H0Q17 66 17 10l1.5-2zM17 66l-3.5 14h11L21 66z"
  />
  <path class="wood" d="M16 11h6v2.5h-6zM10.5 62h17v2.5h-17zM6 80h26v3H6z"/>
  <path
    class="ink-line"
    d="M18 17l2.5 5-3.5 5 4.3 6-5 6 6 7-7.3 7 9 8M20 17l-2.5 5 3.5 5-4.3 6 5 6-6 7 7.3 7-9 8"
    stroke-width="0.3"
  />
}

// Its red is about as bright as the sky, so it has a darker second coat, and fog behind it.
pub view Bridge() {
  <path
    d="M0 9V4q3-3 8-2 4-2 9-1 10-2 19 0 7-1 14 .5Q57 0 64 1q9-2 19 0 5-1 9 1 5-1 8 2v5z"
    fill="#f4f8ff"
  />
  <rect y="8.2" width="100" height="0.8" fill="#2467b0"/>
  <Steelwork/>
  <g color="#8f0d00" opacity="0.5"><Steelwork/></g>
}

view Steelwork() {
  <g fill="currentColor">
    <path d="M25.2 0h2.6v9h-2.6zM72.2 0h2.6v9h-2.6zM0 5.6h100v1.7H0zM12 5h2v4h-2zM86 5h2v4h-2zM0 6h2v3H0zM98 6h2v3h-2z"/>
    <path class="line" d="M13 5.7Q21 4.5 26.5.6 50 9.6 73.5.6 79 4.5 87 5.7" stroke-width="1.1"/>
    for offset in -21..=21 by 3 {
      <path
        class="line"
        d="M{50 + offset} 6V{5.1 - F64(offset * offset) / 123.0}"
        stroke-width="0.4"
      />
    }
  </g>
}

// In its true proportions, the bridge would be three pixels tall in a list.
pub view BridgeIcon() {
  <rect y="27" width="32" height="3" rx="1" fill="#5aa5ea"/>
  <path d="M6 4h3v24H6zM23 4h3v24h-3zM0 20h32v3H0z"/>
  <path class="line" d="M1 18q4-4 6.5-12Q16 27 24.5 6q2.5 8 6.5 12" stroke-width="1.6"/>
  <path class="line" d="M12.5 15v6M16 17v4M19.5 15v6"/>
}

pub view Mountain() {
  <path d="M0 100 18 52l7 6L52 0l17 38 7-5 23 67z"/>
  <path d="M52 0l17 38 7-5 6 18-9-4-7 7-8-13-8 10-6-10-13 4z" fill="white"/>
  <path class="shade" d="M52 0l17 38 7-5 23 67H52l10-28-13-30 6-18z"/>
}

const coast = "M0 40 14 28 16 8 30 0l14 12 26 6 12 18 18 10-10 16-24 6-20 16-22-8-6-20z"

pub view Island() {
  <path d={coast} fill="#f0dca8"/>
  <path d={coast} transform="translate(3 2.5) scale(0.94)"/>
  <path class="shade" d={coast} transform="translate(20 17) scale(0.58)"/>
  <path class="shade" d={coast} transform="translate(34 30) scale(0.26)"/>
}
