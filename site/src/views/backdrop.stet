// The scenery of the garden: Haarlem on a winter night or a spring day, and what lies in the soil.
import ./garden_layout { bulb_x, chest_x, soil, stranger_x }
import ../state

pub view Backdrop() {
  <Sky/>
  <g transform="translate(0 {soil})">
    <Skyline/>
    if state.winter.has_offer() { <Stranger/> }
    <Ground/>
  </g>
}

view Sky() {
  <g aria-hidden="true">
    <linearGradient id="sky" x2="0" y2="1">
      <stop class="high" offset="0"/>
      <stop class="middle" offset="0.7"/>
      <stop class="low" offset="1"/>
    </linearGradient>
    <rect x="-500" width="2000" height={soil} fill="url(#sky)"/>
    if state.winter.phase() == :spring {
      <circle class="sun" cx="650" cy="64" r="30"/>
    } else {
      <path class="moon" d="M650 36a28 28 0 1 0 24 44a25 25 0 0 1 -24 -44Z"/>
    }
  </g>
}

view Ground() {
  <g aria-hidden="true">
    <pattern id="bricks" width="24" height="12" patternUnits="userSpaceOnUse">
      <path class="mortar" d="M0 0.5h24M0 6.5h24M6 0v6M18 6v6"/>
    </pattern>
    <rect class="wall" x="-500" y="-22" width="2000" height="22"/>
    <rect x="-500" y="-22" width="2000" height="22" fill="url(#bricks)"/>
    <rect class="coping" x="-500" y="-24" width="2000" height="3"/>
    <rect class="soil" x="-500" width="2000" height="200"/>
    for drift in -5..15 {
      <path class="grass-or-snow" d="M{drift * 100} -1q25 -6 50 -2t51 2v7q-26 5 -51 1t-50 -1Z"/>
    }
  </g>
}

// He looks over the wall, and holds up a purse.
view Stranger() {
  <g
    class="stranger"
    transform="translate({stranger_x} -22)"
    role="img"
    aria-label="The stranger at the garden wall"
  >
    <path class="cloak" d="M-22 0Q-22 -20 -8 -24H8Q22 -20 22 0ZM12 -18l17 3l-2 8l-13 -1Z"/>
    <ellipse cy="-31" rx="9" ry="11" fill="#f0c7a0"/>
    <path d="M-4 -32v0.5M5 -32v0.5" stroke="#45281c" stroke-width="2.2" stroke-linecap="round"/>
    <path class="cloak" d="M-13 -30L0 -24L13 -30L10 -16H-10Z"/>
    <path class="hat" d="M-20 -36Q-16 -41 -10 -41L-7 -59H8L11 -41Q17 -41 21 -37Q0 -33 -20 -36Z"/>
    <path d="M-9.5 -43.5h20" stroke="#dcae4c" stroke-width="2.5"/>
    <path d="M28 -17l-2 -5h10l-2 5q8 14 -3 14t-3 -14Z" fill="#dcae4c" stroke="#7d5810"/>
  </g>
}

view Skyline() {
  <g class="skyline" transform="translate(0 -8)" aria-hidden="true">
    for block in -3..9 {
      <g transform="translate({block * 170} 0)">
        <path d="M0 0v-34h6v-8h6v-8h10v8h6v8h6v6l18 -20l18 20v-14h7q2 -14 10 -14t10 14h7v18h12l14 -16h26l15 16v24Z"/>
        <path class="window" d="M{14 + (block * 2).floor_mod(3) * 35} -22h5v8h-5Z"/>
      </g>
    }
    // These are St Bavo’s tower and a windmill.
    <path d="M486 0v-92h4v-26h4v-20q-5 -7 5 -15v-14h2v14q10 8 5 15v20h4v26h4v92Z"/>
    <path d="M92 0l8 -84q8 -12 16 0l8 84Z"/>
    <path d="M80 -114l56 56m0 -56l-56 56" stroke="currentColor" stroke-width="6"/>
  </g>
}

// The bulb's lines part it in four. These are the three parts that can be sold, from the left.
const quarter_paths: List<Str> = [
  "M0 -30C-3 -16 -21 -12 -21 5C-21 15 -14 20 -5 21.5C-13 12 -13 -4 0 -22Z",
  "M0 -22C-13 -4 -13 12 -5 21.5L0 22Z",
  "M0 -22C13 -4 13 12 5 21.5L0 22Z",
]

// The bulb's glow grows with its price.
pub view BuriedMoney() {
  sold = state.household.bulb.sales.size

  <g transform="translate({bulb_x} {soil + 32})" aria-hidden="true">
    <circle class="glow" r={F64(state.household.bulb.price()).pow(0.25) * 6.5}/>
    <path
      d="M0 -30C3 -16 21 -12 21 5C21 17 10 22 0 22S-21 17 -21 5C-21 -12 -3 -16 0 -30Z"
      fill="#b9773f"
    />
    for quarter in 0..sold { <path class="sold" d={quarter_paths[quarter]}/> }
    <path
      d="M0 -22C-13 -4 -13 12 -5 21M0 -22C13 -4 13 12 5 21M0 -20V21"
      fill="none"
      stroke="#7c4722"
    />
    <text y="39">
      "The bulb"
      if sold > 0 { ", {sold.with_noun("quarter", "quarters")} sold" }
    </text>
  </g>
  <g transform="translate({chest_x} {soil + 78})" aria-hidden="true">
    <path
      d="M-28 21V-8q0 -14 14 -14h28q14 0 14 14V21Z"
      fill="#6b4426"
      stroke="#dcae4c"
      stroke-width="2"
    />
    <path d="M-28 -4h56M-16 -22v43M16 -22v43" stroke="#dcae4c" stroke-width="2"/>
    <rect x="-4" y="-8" width="8" height="12" rx="2" fill="#f3d488"/>
    <text y="-28">"The chest"</text>
  </g>
}
