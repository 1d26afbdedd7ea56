// A member of the family from the waist up, with the middle of their face at the origin.
import ../rules/plans { Person }
import ../story/moods { Mood }

table mouth(mood: Mood) -> Str {
  :calm => "M-4 10Q0 11.5 4 10"
  :glad => "M-6 8Q0 15 6 8"
  :sad  => "M-5 12Q0 7.5 5 12"
}

table brows(mood: Mood) -> Str {
  :calm => "M-9 -6h5M4 -6h5"
  :glad => "M-9 -6q2.5 -3 5 -1M4 -7q2.5 -2 5 1"
  :sad  => "M-9 -5l5 -2.5M4 -7.5l5 2.5"
}

pub view Sitter(person: Person, mood: Mood) {
  <g class={person.name} data-mood={mood.name}>
    <path class="clothes" d="M-30 70V44Q-29 22 0 19Q29 22 30 44V70Z"/>
    <BehindFace person={person}/>
    <ellipse class="skin" rx="15" ry="18"/>
    <circle class="cheek" cx="-9" cy="5" r="3.5"/>
    <circle class="cheek" cx="9" cy="5" r="3.5"/>
    <path class="eyes" d="M-6 -1.5v0.6M6 -1.5v0.6"/>
    <path class="line" d="{brows(mood)}{mouth(mood)}"/>
    <path class="crease" d="M0 0l-2 5h3"/>
    <OverFace person={person}/>
  </g>
}

view BehindFace(person: Person) {
  match person {
    :trijn => {
      <ellipse class="linen" cy="-4" rx="20" ry="21"/>
      <ellipse class="linen" cy="20" rx="25" ry="9"/>
      <ellipse class="pleats" cy="20" rx="21" ry="6"/>
    }
    :joris => {
      <path class="linen" d="M0 16L-23 25L-15 37L0 26L15 37L23 25Z"/>
      <path fill="#7a4622" d="M-16 -12Q-27 16 -16 19H16Q27 16 16 -12Z"/>
    }
    :lijsbet => {
      <path class="linen" d="M-22 26Q0 10 22 26Q0 46 -22 26Z"/>
      <path fill="#dba748" d="M0 -22Q-22 -22 -20 0Q-27 16 -13 17H13Q27 16 20 0Q22 -22 0 -22Z"/>
    }
    :pieter => <path class="linen" d="M0 17L-15 21L-9 31L0 23L9 31L15 21Z"/>
    :maritge => {
      <path fill="#1c1a22" d="M0 -25Q-25 -24 -24 26H24Q25 -24 0 -25Z"/>
      <path class="linen" d="M-14 16H14L19 34H-19Z"/>
    }
    :neel => {
      <path class="linen" d="M-19 23L0 16L19 23L0 45Z"/>
      <path class="linen" d="M0 -24Q-21 -24 -19 0L-24 12H24L19 0Q21 -24 0 -24Z"/>
    }
  }
}

view OverFace(person: Person) {
  match person {
    :trijn => {
      <path fill="#b9b6b2" d="M-15 -4Q-15 -19 0 -19Q15 -19 15 -4Q8 -10 0 -15Q-8 -10 -15 -4Z"/>
      <circle class="crease" cx="-6" cy="-1" r="4.5"/>
      <circle class="crease" cx="6" cy="-1" r="4.5"/>
    }
    :joris => {
      <path fill="#7a4622" d="M0 5Q-7 9 -12 3Q-8 11 0 7.5Q8 11 12 3Q7 9 0 5ZM-3 15H3L0 24Z"/>
      <path
        fill="#17151b"
        d="M-30 -9Q-26 -17 -15 -18L-12 -36H12L15 -20Q27 -22 30 -17Q4 -7 -30 -9Z"
      />
      <path fill="#f0a04b" d="M10 -20Q12 -42 32 -39Q27 -25 10 -20Z"/>
    }
    :lijsbet => {
      <path fill="#dba748" d="M-16 -1Q-16 -20 0 -20Q16 -20 16 -1Q10 -9 2 -14Q-8 -10 -16 -1Z"/>
      <path class="pearls" d="M-14 -14Q0 -25 14 -14"/>
    }
    :pieter => <path
      fill="#a85f2c"
      d="M-17 2Q-21 -22 0 -22Q21 -22 17 2L12 -10L5 -9L2 -13L-3 -9L-12 -10Z"
    />
    :maritge => <path
      fill="#1c1a22"
      d="M-17 -3Q-16 -21 0 -21Q16 -21 17 -3Q10 -17 0 -10Q-10 -17 -17 -3Z"
    />
    :neel => <path
      class="linen"
      d="M-17 -2Q-17 -21 0 -21Q17 -21 17 -2Q12 -12 0 -12Q-12 -12 -17 -2Z"
    />
  }
}
