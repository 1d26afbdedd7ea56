// Real coins, in guilders. Nothing here knows the price of the bulb.
import ./plans { Plan }

pub type Reason = savings | wages | earnest_money | wine_money(Plan) | bill(Plan) | due(Plan)

pub fn Reason.plan(self) -> Plan? {
  match self {
    :savings | :wages | :earnest_money => none
    :wine_money(plan) | :bill(plan) | :due(plan) => plan
  }
}

// A line of the account book.
pub data Entry { week: Int, reason: Reason, received: Size = 0, spent: Size = 0 }

// A jar holds the coins that have been set aside for one plan.
pub type Purse {
  pub readonly chest: Size = 0,
  pub readonly jars: Map<Plan, Size> = Map(),
  pub readonly book: List<Entry> = [],
}
  // Every coin that came in is in the chest, is in a jar or has been spent.
  claim @chest + @jars.values().sum() + @book.sum(entry => entry.spent)
    == @book.sum(entry => entry.received)
  claim every plan, coins in @jars { plan.is_request() and coins == plan.cost }

pub fn Purse.new() -> Purse { Purse {} }

pub fn Purse.set_aside(self) -> Int { @jars.values().sum() }
pub fn Purse.spent(self) -> Int { @book.sum(entry => entry.spent) }
pub fn Purse.received(self) -> Int { @book.sum(entry => entry.received) }

pub fn Purse.has_paid_bill(self, plan: Plan) -> Bool {
  @book.any(entry => entry.reason == :bill(plan))
}

pub fn Purse.receive(edit self, week: Int, reason: Reason, coins: Size) {
  @chest += coins
  @book.push(Entry { week, reason, received: coins })
}

pub fn Purse.pay(edit self, week: Int, reason: Reason, coins: Size) {
  proved require coins <= @chest

  @chest -= coins
  @book.push(Entry { week, reason, spent: coins })
}

pub fn Purse.fill_jar(edit self, plan: Plan) {
  proved require plan.is_request() and plan.cost <= @chest and not @jars.has(plan)

  @chest -= plan.cost
  @jars[plan] = plan.cost
}

// Pays a plan's bill from its jar, if it has one.
pub fn Purse.spend_jar(edit self, week: Int, plan: Plan) {
  coins = @jars.swap_remove(plan) else return
  @book.push(Entry { week, reason: :bill(plan), spent: coins })
}
