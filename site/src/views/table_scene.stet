// The family at dinner. Whoever is asking stands up, whoever was last answered replies, and
// somebody remarks on a sale.
import ./sitter { Sitter }
import ../rules/plans { Person }
import ../state
import ../story/calendar { gossip }
import ../story/moods { mood_of }
import ../story/remarks { remark }
import ../story/requests { reply, reply_to_calling_off }

pub view TableScene() {
  speaker = state.household.plans_at(:asked).first()?.owner

  <div class="scene" class.snuffed={state.household.bulb.has_crashed}>
    <svg viewBox="0 0 400 170" role="img" aria-label="The family at dinner">
      <Room/>
      for person in Person.all {
        <g transform="translate({seat(person)} 62)">
          <g class="seat" class.speaking={speaker == person}>
            <Sitter person={person} mood={mood_of(state.winter, person)}/>
          </g>
        </g>
      }
      <Table/>
    </svg>
    <p class="reply" role="status">
      if state.last_move is some(:answer(plan, answer)) {
        <b>"{plan.owner.title}: "</b>
        "“{reply(state.household, plan, answer)}”"
      } else if state.last_move is some(:call_off(plan)) {
        <b>"{plan.owner.title}: "</b>
        "“{reply_to_calling_off(state.household, plan)}”"
      } else if state.last_move is some(:sell) {
        (person, words) = remark(state.household.bulb.sales.size)
        <b>"{person.title}: "</b>
        "“{words}”"
      } else if state.household.bulb.has_crashed {
        "Nobody is hungry."
      } else {
        {gossip(state.winter.week)}
      }
    </p>
  </div>
}

// The gap in the middle is for the candle.
fn seat(person: Person) -> Int {
  36 + Int(person) * 63 + if Int(person) < 3 { 0 } else { 13 }
}

view Room() {
  <radialGradient id="candlelight" cy="0.45" r="0.65">
    <stop offset="0" stop-color="#a8702f"/>
    <stop offset="1" stop-color="#33200f"/>
  </radialGradient>
  <rect width="400" height="170" fill="#262a40"/>
  <rect class="lit" width="400" height="170" fill="url(#candlelight)"/>
  for panel in 0..8 {
    <rect x={6 + panel * 50} y="8" width="38" height="110" fill="none" stroke="#0003"/>
  }
}

view Table() {
  <rect y="110" width="400" height="20" fill="#efe4ca"/>
  <rect y="130" width="400" height="40" fill="#6b1d22"/>
  for person in Person.all {
    <ellipse
      cx={seat(person)}
      cy="112"
      rx="19"
      ry="4"
      fill="#fff"
      stroke="#3f62a8"
      stroke-width="1.5"
    />
    <text x={seat(person)} y="127">{person.title}</text>
  }
  <path d="M191 116q7 -3 7 -14h-4v-3h12v3h-4q0 11 7 14Z" fill="#c8962f"/>
  <rect x="197" y="74" width="6" height="25" fill="#fff6df"/>
  <path class="lit flame" d="M200 56q9 14 0 17q-9 -3 0 -17Z" fill="#ffdd77"/>
}
