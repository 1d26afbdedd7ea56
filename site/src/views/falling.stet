// The crash is shown one plan at a time, each after its sources.
import ../rules/plans { Plan }
import ../state

const first_fall_ms = 900
const between_falls_ms = 450

// How long a plan's flower, stems and line of news wait. Only a plan that's falling waits at all.
pub fn fall_delay_ms(plan: Plan) -> Int {
  state.crashed.find(plan).map(at => first_fall_ms + at * between_falls_ms) else 0
}
