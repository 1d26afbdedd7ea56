// The stranger at the garden wall, who buys quarters of the bulb for delivery in June.
import ./bulb { earnest_money }
import ./household { Household }
import ./rulebook { is_sold, sale_takes_no_support }

// He makes his first offer at the fourth dinner.
pub const first_week = 3

// What he'd pay into the chest now, for one quarter.
pub fn offer(household: Household) -> Size { earnest_money(household.bulb.quarter_price()) }

pub fn sell_quarter(edit household: Household, week: Size) {
  proved require household.bulb.can_spare_quarter()
  claim is_sold(old household, household)
  claim if old household.is_steady() { household.is_steady() } by {
    // Every promise stays on the books.
    sale_takes_no_support(old household, household)
  }

  household.purse.receive(week, :earnest_money, offer(household))
  household.bulb.sell_quarter()
}
