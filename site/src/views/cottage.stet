// The house in April. Whatever is in the picture was really done.
import ./tulip { Tulip }
import ../rules/plans { Plan }
import ../state

table Roof | words: Str {
  tiled    | "a new tiled roof"
  bare     | "bare rafters and a sailcloth"
  thatched | "its old thatch"
}

fn is_done(plan: Plan) -> Bool { state.household.stage(plan) == :done }

pub view Cottage() {
  roof: Roof = if is_done(:roof) { :tiled } else if is_done(:thatch) { :bare } else { :thatched }

  <svg
    class="cottage"
    viewBox="0 0 1000 230"
    preserveAspectRatio="xMidYMid slice"
    role="img"
    aria-label="The house in April, with {roof.words}"
  >
    <Landscape/>
    <g transform="translate(440 195)"><House roof={roof}/></g>
    for plan in state.household.plans_at(:done) {
      <g data-keepsake={plan.name}><Keepsake plan={plan}/></g>
    }
    <g transform="translate(640 140)">
      <path
        d="M-2 0q-4 40 0 78q-24 -14 -26 -52q18 14 27 44q6 -26 26 -36q-3 32 -23 44q-4 -40 0 -78Z"
        fill="#3f7d3c"
      />
      <Tulip standing={:done} owner={:lijsbet}/>
    </g>
  </svg>
}

view Landscape() {
  <linearGradient id="april" x2="0" y2="1">
    <stop offset="0" stop-color="#9cc6e4"/>
    <stop offset="0.7" stop-color="#f3efd9"/>
  </linearGradient>
  <rect width="1000" height="230" fill="url(#april)"/>
  for cloud in 0..4 {
    <path
      d="M{50 + cloud * 255} {50 + cloud % 2 * 22}a16 16 0 0 1 20 -16a24 24 0 0 1 44 -4a18 18 0 0 1 30 20Z"
      fill="#fffc"
    />
  }
  <path d="M110 160l7 -62q7 -10 14 0l7 62Z" fill="#93a5b0"/>
  <path d="M98 72l52 52m0 -52l-52 52" stroke="#93a5b0" stroke-width="5"/>
  <rect x="700" y="146" width="300" height="30" fill="#7fb0cf"/>
  <path d="M0 156Q380 136 720 146Q800 168 1000 168V230H0Z" fill="#aac47e"/>
  <path d="M0 192Q500 172 1000 194V230H0Z" fill="#8bb064"/>
}

// The origin is the middle of the doorstep.
view House(roof: Roof) {
  <path d="M-90 0V-78H90V0ZM40 -78v-82h16v82Z" fill="#a85a3e"/>
  <path d="M-14 0v-38a14 14 0 0 1 28 0V0Z" fill="#2f5a45"/>
  for x in [-68, 38] {
    <rect x={x - 10} y="-56" width="50" height="30" fill="#2f5a45"/>
    <path
      d="M{x} -56h30v30h-30Zm15 0v30m-15 -15h30"
      fill="#bcd9e8"
      stroke="#fffaee"
      stroke-width="2.5"
    />
  }
  match roof {
    :tiled => {
      <path d="M-100 -74L-68 -140H68L100 -74Z" fill="#d8632f"/>
      for row in 0..5 {
        <path
          d="M{-72 - row * 6} {-130 + row * 12}{"q6 8 12 0".repeat(12 + row)}"
          fill="none"
          stroke="#a03f1a"
          stroke-width="1.5"
        />
      }
    }
    :bare => {
      <path
        d="M-94 -76L-68 -138H68L94 -76ZM-56 -76l14 -62M-19 -76l5 -62M19 -76l-5 -62M56 -76l-14 -62"
        fill="none"
        stroke="#5c3d26"
        stroke-width="5"
      />
      <path d="M-70 -142H-6L2 -92Q-40 -102 -96 -82Z" fill="#ece2c8"/>
    }
    :thatched => {
      <path
        d="M-104 -70Q-88 -130 -68 -140Q0 -128 68 -140Q88 -130 104 -70Q0 -80 -104 -70Z"
        fill="#a58d55"
      />
      <path d="M-50 -116l26 -4l6 20l-36 4ZM30 -104l24 2l2 14l-28 -2Z" fill="#6d6f3c"/>
    }
  }
}

// Most deeds can't be seen from the lane, but these can.
view Keepsake(plan: Plan) {
  match plan {
    :wedding => {
      <path d="M420 192v-36a20 20 0 0 1 40 0v36" fill="none" stroke="#4f8f45" stroke-width="8"/>
      <path class="blossom" d="M420 192v-36a20 20 0 0 1 40 0v36"/>
    }
    :shop => {
      <path class="pole" d="M530 132h42"/>
      <rect x="534" y="136" width="40" height="20" rx="3" fill="#2f7c70"/>
      <text x="554" y="150">"Linen"</text>
    }
    :stall => {
      <path class="pole" d="M722 200v-52M778 200v-52M718 180h64"/>
      <path d="M712 154l10 -18h56l10 18Z" fill="#2f9c8a"/>
      <path d="M728 178v-9h20v9ZM752 192v-20h20v20Z" fill="#fffaee"/>
    }
    :quilt => {
      <path class="pole" d="M268 196v-62h82"/>
      for patch in 0..15 {
        <rect
          x={280 + patch % 5 * 12}
          y={134 + patch / 5 * 12}
          width="12"
          height="12"
          fill={if patch % 2 == 0 { "#b0509a" } else { "#fffaee" }}
        />
      }
    }
    :mare => <path
      d="M166 205v-30q-8 4 -8 18q-6 -28 14 -29h30l14 -22l3 -6l3 7l16 15l-4 6l-13 -5l-7 22v24h-5l-4 -21h-27l-7 21Z"
      fill="#6b4a34"
    />
    :brother => {
      <path d="M270 30l18 14l-2 28l-24 -18Z" fill="#e8799d"/>
      <path d="M286 72q10 40 64 54" fill="none" stroke="#675846"/>
    }
    :sea => {
      <path d="M868 142h58l-10 15h-40ZM895 96h2v46h-2Z" fill="#5c3d26"/>
      <path
        d="M884 102h24q5 7 0 14h-24q5 -7 0 -14ZM878 119h36q6 10 0 19h-36q6 -9 0 -19Z"
        fill="#fff"
      />
    }
    else => {}
  }
}
