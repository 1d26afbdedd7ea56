// Expected coins: what the bulb is said to be worth, and how much of it is sold or promised.
import ./plans { Plan }

// `peak` is the price of the whole bulb, and `sales` has the price of each quarter that's been
// sold. A promise stays on the books after the crash, though it no longer holds anything up.
pub type Bulb {
  pub readonly peak: Size,
  pub readonly has_crashed: Bool = false,
  pub readonly promises: Map<Plan, Size> = Map(),
  pub readonly sales: List<Size> = [],
}
  // No part of the bulb counts twice, whether it's promised or sold, and the last quarter is kept.
  claim 4 * @promises.values().sum() <= (4 - @sales.size) * @peak
  claim @sales.size <= 3
  claim every plan, coins in @promises { plan.is_request() and coins == plan.cost }

pub fn Bulb.new(price: Size) -> Bulb { Bulb { peak: price } }

pub fn Bulb.price(self) -> Int {
  if @has_crashed { 0 } else { @peak }
}

pub fn Bulb.worth_of(self, quarters: Int) -> Int { @price() * quarters / 4 }
pub fn Bulb.quarters_kept(self) -> Int { 4 - @sales.size }
pub fn Bulb.expected(self) -> Int { @worth_of(@quarters_kept()) }
pub fn Bulb.promised(self) -> Int { @promises.values().sum() }
pub fn Bulb.unpromised(self) -> Int { max(@expected() - @promised(), 0) }

pub fn Bulb.rise_to(edit self, price: Size) { @peak = max(@peak, price) }

pub fn Bulb.crash(edit self) { @has_crashed = true }

pub fn Bulb.promise(edit self, plan: Plan) {
  proved require plan.is_request() and plan.cost <= @unpromised()

  @promises[plan] = plan.cost
}

pub fn Bulb.release(edit self, plan: Plan) { _ = @promises.swap_remove(plan) }

pub fn Bulb.quarter_price(self) -> Size { @peak / 4 }
pub fn Bulb.worth_after_sale(self) -> Int { @worth_of(@quarters_kept() - 1) }

pub fn Bulb.earnest_paid(self) -> Int { @sales.sum(earnest_money) }
pub fn Bulb.never_paid(self) -> Int { @sales.sum() - @earnest_paid() }

pub fn Bulb.can_spare_quarter(self) -> Bool {
  @quarters_kept() > 1 and @promised() <= @worth_after_sale()
}

pub fn Bulb.sell_quarter(edit self) {
  proved require @can_spare_quarter()

  @sales.push(@quarter_price())
}

// The stranger pays a fifth of his price at once, and never the rest.
pub fn earnest_money(price: Size) -> Size { price / 5 }

// A promise is sealed with a round of wine, which costs one real coin for every twenty promised.
pub fn wine_money(plan: Plan) -> Size { plan.cost / 20 }

// If the work is finished on a promise alone, a quarter of its sum is due in spring, in real coins.
pub fn due_if_finished(plan: Plan) -> Size { plan.cost / 4 }

// Neither of those loses anything to rounding.
claim every plan: Plan {
  wine_money(plan) * 20 == plan.cost and due_if_finished(plan) * 4 == plan.cost
}
