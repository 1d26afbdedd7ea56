// The family, everything that it might plan, and what each plan can rest on.
import json { Json }

pub table Person | title: Str | relation: Str {
  trijn          | "Trijn"    | "your mother"
  joris          | "Joris"    | "your brother"
  lijsbet        | "Lijsbet"  | "your daughter"
  pieter         | "Pieter"   | "your son"
  maritge        | "Maritge"  | "your widowed sister"
  neel           | "Neel"     | "the maid"
}

// A plan with a cost is a request, which needs your answer. The rest are arrangements, which
// people make without asking.
pub table Plan   | owner: Person | cost: Size | weeks: Size | title: Str {
  wedding        | :lijsbet      | 200        | 6           | "The wedding"
  apprenticeship | :pieter       | 160        | 5           | "The apprenticeship"
  roof           | :trijn        | 180        | 5           | "The new roof"
  shop           | :maritge      | 240        | 7           | "The linen shop"
  brother        | :neel         | 80         | 4           | "A home for Wim"
  coach          | :joris        | 400        | 9           | "The gilded coach"
  portrait       | :trijn        | 160        | 4           | "The family portrait"
  house          | :lijsbet      | 800        | 8           | "The canal house"
  press          | :pieter       | 200        | 5           | "The printing press"
  manor          | :joris        | 1200       | 10          | "The country manor"
  mare           | :joris        | 0          | 4           | "Taming a mare"
  notice         | :joris        | 0          | 2           | "Quitting the brewery"
  dancing        | :maritge      | 0          | 3           | "Learning to dance"
  bed            | :lijsbet      | 0          | 7           | "Carving a bedstead"
  lace           | :lijsbet      | 0          | 3           | "Learning lace"
  peace          | :trijn        | 0          | 3           | "Ending a feud"
  thatch         | :trijn        | 0          | 1           | "Stripping the thatch"
  attic          | :neel         | 0          | 6           | "An attic bedroom"
  stall          | :maritge      | 0          | 5           | "A market stall"
  reading        | :neel         | 0          | 3           | "Learning to read"
  sea            | :pieter       | 0          | 4           | "Signing on for the Indies"
  pamphlet       | :pieter       | 0          | 7           | "A tulip pamphlet"
  carting        | :joris        | 0          | 4           | "A carter’s round"
  suitor         | :maritge      | 0          | 4           | "A second courtship"
  quilt          | :trijn        | 0          | 7           | "A bridal quilt"
  pupils         | :lijsbet      | 0          | 4           | "A lace school"
  visit          | :trijn        | 0          | 6           | "Aagje’s long visit"
  teaching       | :neel         | 0          | 5           | "Teaching the orphans"
  stars          | :pieter       | 0          | 2           | "Learning the stars"
  ballad         | :maritge      | 0          | 6           | "A ballad for the fair"
}

pub Plan is Json

pub fn Plan.is_request(self) -> Bool { @cost > 0 }

// The requests that are first made at the dinner of a week. The first week is 0.
pub table requests_in(week: Int) -> List<Plan> {
  0    => [:wedding, :apprenticeship, :roof]
  1    => [:shop]
  2    => [:brother, :coach]
  3    => [:portrait]
  4    => [:house]
  5    => [:press]
  6    => [:manor]
  else => []
}

claim every week: Int {
  every plan in requests_in(week) { plan.is_request() }
}

// The requests are listed in the order in which they're made, which is the one that spring pays in.
claim every week in 0..9 {
  every later in (week + 1)..9 {
    every plan in requests_in(week) {
      every other in requests_in(later) { Int(plan) < Int(other) }
    }
  }
}

// A plan can rest on a promise against the bulb, on real coins, on another plan, or on the fact
// that you have put another plan off.
pub type Source = bulb | coins | plan(Plan) | delay(Plan)

// Any one of a plan's sources is enough to hold it up.
pub table sources_of(plan: Plan) -> List<Source> {
  :mare     => [:plan(:coach)]
  :notice   => [:plan(:coach), :plan(:manor)]
  :dancing  => [:plan(:manor), :plan(:house)]
  :bed      => [:plan(:house), :plan(:wedding)]
  :lace     => [:delay(:wedding)]
  :peace    => [:plan(:wedding), :plan(:portrait)]
  :thatch   => [:plan(:roof)]
  :attic    => [:plan(:roof), :plan(:brother)]
  :stall    => [:delay(:shop)]
  :reading  => [:plan(:shop), :plan(:apprenticeship)]
  :sea      => [:delay(:apprenticeship)]
  :pamphlet => [:plan(:apprenticeship), :plan(:press)]
  :carting  => [:plan(:mare)]
  :suitor   => [:plan(:dancing)]
  :quilt    => [:plan(:bed)]
  :pupils   => [:plan(:lace)]
  :visit    => [:plan(:peace), :plan(:attic)]
  :teaching => [:plan(:reading)]
  :stars    => [:plan(:sea)]
  :ballad   => [:plan(:pamphlet)]
  else      => [:bulb, :coins]
}

// Only requests rest on money, and an arrangement rests only on plans that are listed before it.
// So no ring of plans can hold itself up.
claim every plan: Plan {
  every source in sources_of(plan) {
    match source {
      :bulb | :coins => plan.is_request()
      :plan(other) | :delay(other) => not plan.is_request() and Int(other) < Int(plan)
    }
  }
}
