// Expected coins: what the bulb is said to be worth, and what has been promised out of that.
import ./plans { Plan }

// A promise stays on the books after the crash, though it no longer holds anything up.
pub type Bulb {
  pub readonly peak: Size,
  pub readonly has_crashed: Bool = false,
  pub readonly promises: Map<Plan, Size> = Map(),
}
  // No expected coin is promised twice.
  claim @promises.values().sum() <= @peak
  claim every plan, coins in @promises { plan.is_request() and coins == plan.cost }

pub fn Bulb.new(price: Size) -> Bulb { Bulb { peak: price } }

pub fn Bulb.price(self) -> Int {
  if @has_crashed { 0 } else { @peak }
}

pub fn Bulb.promised(self) -> Int { @promises.values().sum() }
pub fn Bulb.unpromised(self) -> Int { max(@price() - @promised(), 0) }

pub fn Bulb.rise_to(edit self, price: Size) { @peak = max(@peak, price) }

pub fn Bulb.crash(edit self) { @has_crashed = true }

pub fn Bulb.promise(edit self, plan: Plan) {
  proved require plan.is_request() and plan.cost <= @unpromised()

  @promises[plan] = plan.cost
}

pub fn Bulb.release(edit self, plan: Plan) { _ = @promises.swap_remove(plan) }

// A promise is sealed with a round of wine, which costs one real coin for every twenty promised.
pub fn wine_money(plan: Plan) -> Size { plan.cost / 20 }

// In spring, a promise for finished work is settled in real coins, at a quarter of its face.
pub fn settlement(plan: Plan) -> Size { plan.cost / 4 }

// Neither of those loses anything to rounding.
claim every plan: Plan {
  wine_money(plan) * 20 == plan.cost and settlement(plan) * 4 == plan.cost
}
