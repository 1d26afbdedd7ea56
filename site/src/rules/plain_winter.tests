// A slow, plain account of a winter, written from README.md. Of the game's own code it reads only
// the price and the weeks of each plan, the week in which it's asked for, and the bulb's prices.
import ./game { Move }
import ./household { Stage }
import ./plans { Plan, requests_in }
import ./seasons { price_in }

// The game lists what each plan rests on. This lists the same stems from their other end.
pub table held_up_by(source: Plan) -> List<Plan> {
  :wedding        => [:bed, :peace]
  :apprenticeship => [:reading, :pamphlet]
  :roof           => [:thatch, :attic]
  :shop           => [:reading]
  :brother        => [:attic]
  :coach          => [:mare, :notice]
  :portrait       => [:peace]
  :house          => [:dancing, :bed]
  :press          => [:pamphlet]
  :manor          => [:notice, :dancing]
  :mare           => [:carting]
  :dancing        => [:suitor]
  :bed            => [:quilt]
  :lace           => [:pupils]
  :peace          => [:visit]
  :attic          => [:visit]
  :reading        => [:teaching]
  :sea            => [:stars]
  :pamphlet       => [:ballad]
  else            => []
}

pub table arranged_instead_of(request: Plan) -> List<Plan> {
  :wedding        => [:lace]
  :apprenticeship => [:sea]
  :shop           => [:stall]
  else            => []
}

pub data PlainPlan {
  stage: Stage = :unheard,
  weeks_worked: Int = 0,
  was_promised: Bool = false,
  was_called_off: Bool = false,
  was_funded: Bool = false,
  is_bulbs_doing: Bool = false,
  debt: Int = 0,
}

pub data PlainWinter {
  dinners: Int,
  weeks_passed: Int = 0,
  has_crashed: Bool = false,
  is_spring: Bool = false,
  plans: List<PlainPlan>,
  chest: Int = 240,
  debt: Int = 0,
  quarters: Int = 4,
  earnest: Int = 0,
}

pub fn PlainWinter.new(dinners: Int) -> PlainWinter {
  var winter = PlainWinter { dinners, plans: Plan.all.map(_ => PlainPlan {}) }
  winter.hear_requests()
  winter
}

pub fn PlainWinter.of(self, plan: Plan) -> edit PlainPlan { @plans[Int(plan)] }

pub fn PlainWinter.price(self) -> Int {
  if @has_crashed { 0 } else { price_in(@weeks_passed) }
}

pub fn PlainWinter.expected(self) -> Int { @price() / 4 * @quarters }

// A promise is off the books once it's called off, or its work has been paid for in full.
pub fn PlainWinter.is_on_the_books(self, plan: Plan) -> Bool {
  @of(plan).was_promised
    and not @of(plan).was_called_off
    and not (@of(plan).was_funded and @of(plan).stage == :done)
}

pub fn PlainWinter.promised(self) -> Int {
  Plan.all.filter(plan => @is_on_the_books(plan)).sum(plan => plan.cost)
}

pub fn PlainWinter.set_aside(self) -> Int {
  Plan.all.filter(plan => @of(plan).was_funded and @of(plan).stage != :done).sum(plan => plan.cost)
}

// All that has been spent or set aside, at any dinner.
fn PlainWinter.laid_out(self) -> Int {
  Plan.all.filter(plan => @of(plan).was_promised).sum(plan => plan.cost / 20)
    + Plan.all.filter(plan => @of(plan).was_funded).sum(plan => plan.cost)
}

// A quarter of each promise that work has been finished on, without coins set aside.
pub fn PlainWinter.due(self) -> Int {
  if @is_spring { return 0 }
  finished = Plan.all.filter(plan => @of(plan).stage == :done and @of(plan).was_promised)
  finished.filter(plan => not @of(plan).was_funded).sum(plan => plan.cost / 4)
}

pub fn PlainWinter.allows(self, move: Move) -> Bool {
  if move == :sell {
    is_offered = @weeks_passed + 1 >= 4 and not @has_crashed
    return is_offered and @quarters > 1 and @expected() - @price() / 4 >= @promised()
  }

  if move is :call_off(promised) {
    return not @has_crashed and @is_on_the_books(promised) and @of(promised).stage != :done
  }

  :answer(plan, answer) =
    move else return not @is_spring and @plans.all(each => each.stage != :asked)

  if @has_crashed or plan.cost == 0 { return false }
  match (@of(plan).stage, answer) {
    (:asked, :postpone) => true
    (:asked | :postponed, :promise) =>
      @promised() + plan.cost <= @expected() and @chest * 20 >= plan.cost
    (:asked | :postponed | :under_way, :fund) => not @of(plan).was_funded and @chest >= plan.cost
    else => false
  }
}

pub fn PlainWinter.play(edit self, move: Move) {
  if not @allows(move) { return }
  match move {
    :answer(plan, :postpone) => @of(plan).stage = :postponed
    :answer(plan, :promise) => {
      @of(plan) = PlainPlan { stage: :under_way, was_promised: true, is_bulbs_doing: true }
      @chest -= plan.cost / 20
    }
    :answer(plan, :fund) => {
      if @of(plan).stage != :under_way {
        @of(plan).is_bulbs_doing = 240 + 20 * @weeks_passed < @laid_out() + plan.cost
      }

      @of(plan).stage = :under_way
      @of(plan).was_funded = true
      @chest -= plan.cost
    }
    :call_off(plan) => @of(plan).was_called_off = true
    :sell => {
      @quarters -= 1
      @earnest += @price() / 20
      @chest += @price() / 20
    }
    :go_on if @has_crashed => @bring_spring()
    :go_on if @weeks_passed + 1 == @dinners => @has_crashed = true
    :go_on => @pass_week()
  }

  for plan in Plan.all.filter(plan => @is_adrift(plan, @has_crashed)) {
    @of(plan).stage = :collapsed
  }
}

// Whether a plan is under way with no chain of support down to a deed, money or a delay.
pub fn PlainWinter.is_adrift(self, plan: Plan, is_bulb_worthless: Bool) -> Bool {
  @of(plan).stage == :under_way
    and not @of(plan).was_funded
    and (is_bulb_worthless or not @is_on_the_books(plan))
    and not @is_instead_of_something(plan)
    and @standing_under(plan).all(source => @is_adrift(source, is_bulb_worthless))
}

fn PlainWinter.standing_under(self, plan: Plan) -> List<Plan> {
  Plan.all.filter(
    source => held_up_by(source).has(plan) and @of(source).stage is :under_way | :done
  )
}

fn PlainWinter.is_instead_of_something(self, plan: Plan) -> Bool {
  Plan.all.any(
    request => arranged_instead_of(request).has(plan) and @of(request).stage == :postponed
  )
}

fn PlainWinter.pass_week(edit self) {
  last_sunday = copy self
  @weeks_passed += 1
  @chest += 20
  for plan in Plan.all {
    sources = last_sunday.standing_under(plan)
    edit now = @of(plan)
    if now.stage == :under_way {
      now.weeks_worked += 1
      if now.weeks_worked == plan.weeks { now.stage = :done }
    } else if now.stage == :unheard and last_sunday.is_instead_of_something(plan) {
      now.stage = :under_way
    } else if now.stage == :unheard and not sources.is_empty() {
      now.stage = :under_way
      now.is_bulbs_doing = sources.all(source => last_sunday.of(source).is_bulbs_doing)
    }
  }

  @hear_requests()
}

fn PlainWinter.hear_requests(edit self) {
  for plan in requests_in(@weeks_passed) { @of(plan).stage = :asked }
}

fn PlainWinter.bring_spring(edit self) {
  @is_spring = true
  for plan in Plan.all {
    if @of(plan).stage == :under_way { @of(plan).stage = :done }
  }

  for week in 0..@dinners {
    for plan in requests_in(week) {
      if @of(plan).stage != :done or @of(plan).was_funded { continue }
      @chest -= plan.cost / 4
      @of(plan).debt = max(-@chest, 0)
      @chest += @of(plan).debt
      @debt += @of(plan).debt
    }
  }
}
