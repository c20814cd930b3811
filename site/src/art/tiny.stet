// Things too small to see. Most have no color or sharp edge, so these are only diagrams.
import ./parts { Around, Sphere }

pub view Proton() {
  <circle cx="50" cy="50" r="50" opacity="0.4"/>
  <circle cx="50" cy="50" r="50" fill="url(#roundness)"/>
  <Around count={3}>
    <path class="pale-line" d="M50 24q10 0 5.6 9.8t5.7 9.7 5.6 9.8 5.6 9.7" stroke-width="1.5"/>
  </Around>
  <Around count={3}><Sphere y={24.0} radius={12.0}/></Around>
}

pub view Nucleus() {
  <Around count={6}><Sphere y={14.0} radius={14.0}/></Around>
  <g class="neutral"><Around count={6}><Sphere x={14.0} radius={14.0}/></Around></g>
  <g class="neutral"><Around count={3}><Sphere y={31.0} radius={14.0}/></Around></g>
  <Around count={3}><Sphere y={66.0} radius={14.0}/></Around>
}

pub view Wave() {
  <path d="M0 20Q25-19 50 20T100 20z" opacity="0.25"/>
  <path class="line" d="M1 20Q25-18 50 20T99 20" stroke-width="2"/>
}

pub view Atom() {
  for radius in 10..=50 by 5 { <circle cx="50" cy="50" r={radius} opacity="0.17"/> }
  <circle class="line" cx="50" cy="50" r="49.7" stroke-width="0.6" stroke-dasharray="1 2"/>
  <circle cx="50" cy="50" r="14" fill="url(#glow)"/>
}

pub view Water() {
  <g class="neutral">
    <Sphere x={24.0} y={60.0} radius={24.0}/>
    <Sphere x={76.0} y={60.0} radius={24.0}/>
  </g>
  <Sphere y={35.0} radius={35.0}/>
}

pub view Buckyball() {
  <g transform="translate(0 -1.75)">
    <circle cx="50" cy="50" r="46" opacity="0.15"/>
    <Around count={5}>
      <path
        class="line"
        d="M66.2 44.7 50 33V18L36.6 6h26.8L50 18M63.4 6 87.7 23.7"
        stroke-width="2"
      />
    </Around>
    <Around count={5}>
      <Sphere y={33.0} radius={4.5}/>
      <Sphere y={18.0} radius={4.5}/>
      <Sphere x={36.6} y={6.0} radius={4.0}/>
      <Sphere x={63.4} y={6.0} radius={4.0}/>
    </Around>
  </g>
}

pub view Dna() {
  for step in 0..=10 {
    reach = 25.5 * (F64(step) * 36.0).to_radians().cos()
    <path d="M29.5 {4.0 + 9.2 * F64(step)}h{reach}" stroke="#f7cf54" stroke-width="3.5"/>
    <path d="M29.5 {4.0 + 9.2 * F64(step)}h{-reach}" stroke="#f79ac8" stroke-width="3.5"/>
  }
  <path class="pale-line" d="M55.5 3.5C55.5 21 3.5 33 3.5 50s52 29 52 46.5" stroke-width="7"/>
  <path class="line" d="M3.5 3.5C3.5 21 55.5 33 55.5 50s-52 29-52 46.5" stroke-width="7"/>
}

pub view Antibody() {
  <path class="line" d="M17 6 43.5 40v40M83 6 56.5 40v40" stroke-width="12"/>
  <path class="pale-line" d="M5 15 27 43M95 15 73 43" stroke-width="10"/>
}

pub view Virus() {
  <Around count={20}>
    <path d="M48.5 3h3l1 12h-5z"/>
    <circle cx="50" cy="3.2" r="3.2"/>
  </Around>
  <Sphere radius={39.0}>
    <Around count={9}><circle class="shade" cx="50" cy="22" r="3.5"/></Around>
    <Around count={4}><circle class="shade" cx="54" cy="39" r="4"/></Around>
  </Sphere>
}

pub view Phage() {
  <path
    class="line"
    d="M24 84 9 72 1 99M36 84 51 72l8 27M27 85l-8-3-3 17M33 85l8-3 3 17"
    stroke-width="2"
  />
  <path d="M30 0 50 12v24L35 46v35h5v5H20v-5h5V46L10 36V12z"/>
  <path class="shine" d="M30 0 10 12v24l20-22z"/>
  <path class="shade" d="M30 14 50 12v24zM10 36h40L35 46H25z"/>
  for y in 50..80 by 6 { <rect class="shade" x="25" y={y} width="10" height="2.5"/> }
}

pub view Bacterium() {
  <rect width="100" height="40" rx="20"/>
  <rect class="shade" x="3" y="3" width="94" height="34" rx="17"/>
  <path
    class="pale-line"
    d="M26 20c4-16 16 16 22 2S34 8 38 22s18-18 24-6-12 16-6 4 18-8 18 2"
    stroke-width="1.4"
  />
  <path class="line" d="M13 17h0M20 28h0M24 10h0M70 9h0M82 14h0M86 25h0M70 31h0" stroke-width="4"/>
}

pub view BloodCell() {
  <Sphere/>
  <circle class="shade" cx="50" cy="50" r="27"/>
  <circle cx="54" cy="55" r="22" opacity="0.6"/>
}

pub view Cell() {
  <path d="M0 42C0 20 14 14 26 7q12-7 26-7c20 0 22 10 34 16q14 8 14 26c0 22-18 42-42 42-14 0-20-5-32-8Q0 68 0 42z"/>
  <circle class="shade" cx="54" cy="42" r="13"/>
  <circle class="shade" cx="57" cy="40" r="5"/>
  <path
    class="pale-line"
    d="M18 36l6-7M28 58l8 4M74 62l6-6M62 14l8 4M84 34h0M40 18h0M54 70h0"
    stroke-width="5"
    opacity="0.5"
  />
}

pub view Tardigrade() {
  <path d="M0 26C0 6 24 0 48 0c26 0 42 6 46 17l6 1v9l-6 1q-6 9-22 10H14Q0 37 0 26z"/>
  for x in 8..=68 by 20 {
    <path d="M{x} 32h14l-2 11q-5 4-9 0z"/>
    <path class="pale-line" d="M{x + 5} 45l1 2.5m3-2.5 1 2.5"/>
    <path class="shade" d="M{x + 13} 6q8 16 3 30 2-16-3-30z"/>
  }
  <circle class="ink" cx="88" cy="17" r="1.6"/>
}
