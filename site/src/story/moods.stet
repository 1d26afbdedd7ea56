// How each person is feeling, which shows in their face.
import ../rules/game { Game }
import ../rules/plans { Person, Plan }

pub type Mood = calm | glad | sad

// People feel whatever happened to their own plans this week: first a yes, and then a loss.
pub fn mood_of(game: Game, person: Person) -> Mood {
  household = game.household
  plans = Plan.all.filter(plan => plan.owner == person and household.since(plan) == game.week)
  if plans.any(plan => plan.is_request() and household.stage(plan) == :under_way) { return :glad }
  if plans.any(plan => household.stage(plan) is :collapsed | :postponed) { return :sad }
  if plans.any(plan => household.stage(plan) is :under_way | :done) { :glad } else { :calm }
}
