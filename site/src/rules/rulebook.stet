// The rules of README.md, written out a second time for the claims to hold the game to. Nothing
// here is built, and it doesn't call the code that it judges, so one slip can't change both.
import ./household { Household }
import ./plans { Plan }

// Whether anything is holding a plan up.
pub spec fn has_support(household: Household, plan: Plan) -> Bool {
  match plan {
    :mare => stands(household, :coach)
    :notice => stands(household, :coach) or stands(household, :manor)
    :dancing => stands(household, :manor) or stands(household, :house)
    :bed => stands(household, :house) or stands(household, :wedding)
    :lace => household.stage(:wedding) == :postponed
    :peace => stands(household, :wedding) or stands(household, :portrait)
    :thatch => stands(household, :roof)
    :attic => stands(household, :roof) or stands(household, :brother)
    :stall => household.stage(:shop) == :postponed
    :reading => stands(household, :shop) or stands(household, :apprenticeship)
    :sea => household.stage(:apprenticeship) == :postponed
    :pamphlet => stands(household, :apprenticeship) or stands(household, :press)
    :carting => stands(household, :mare)
    :suitor => stands(household, :dancing)
    :quilt => stands(household, :bed)
    :pupils => stands(household, :lace)
    :visit => stands(household, :peace) or stands(household, :attic)
    :teaching => stands(household, :reading)
    :stars => stands(household, :sea)
    :ballad => stands(household, :pamphlet)
    else => household.purse.jars.has(plan)
      or (household.bulb.promises.has(plan) and not household.bulb.has_crashed)
  }
}

spec fn stands(household: Household, plan: Plan) -> Bool {
  household.stage(plan) is :under_way | :done
}
