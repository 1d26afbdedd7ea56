import test_tabs { BrowserTab, css, open_tab }
import ./playing {
  chest, click_all, flower, fund, next_week, not_yet, open_at, open_save, promise, put_off_until,
  text_of, wait_for_spring,
}
import ./rules/plain_winter { PlainWinter }
import ./rules/plans { Person, Plan }
import ./rules/winters { Decision, Dinners, random_moves, two_promises }

with test_tabs

test "README.md's example goes as it says, whichever week the market turns" {
  tab = open_at(:dinner(1), dinners: each(7..=9))
  click_all(tab, [promise, fund, not_yet, next_week])
  expect chest(tab) == "ƒ90"
  expect tab.is_visible("Lijsbet is carving a bedstead for a home of her own.")

  put_off_until(tab, :dinner(3))
  click_all(tab, [not_yet, promise])
  put_off_until(tab, :crash)
  expect tab.is_visible("The coach will never be more than its wheels.")

  tab.click(wait_for_spring)
  expect tab.has_text(css(".chapter.lijsbet"), "Lijsbet and Harmen are married.")
  expect text_of(tab, ".lijsbet .verdict") == "The fortune was imaginary. All of this is not."
}

test "every screen fits a phone" {
  set_time_limit(120s)
  tab = open_at(:dinner(1))
  click_all(tab, [promise, fund])
  tab.resize(360, 740)
  expect not tab.overflows_horizontally(css("html"))
  put_off_until(tab, :crash)
  expect not tab.overflows_horizontally(css("html"))
  tab.click(wait_for_spring)
  expect not tab.overflows_horizontally(css("html"))
}

test "what's due, the opening's four figures and a chapter's debt all fit a phone" {
  set_time_limit(120s)
  decisions: List<Decision> = [
    :promise(:house, dinner: 5),
    :fund(:roof, dinner: 7),
    :fund(:brother, dinner: 7),
  ]
  tab = open_at(:crash, two_promises + decisions)
  tab.resize(320, 640)
  expect tab.has_text(css(".due"), "more than the chest holds")
  expect not tab.overflows_horizontally(css(".count.real"))
  tab.click(wait_for_spring)
  expect tab.is_visible(css(".lijsbet .still-owed"))
  for part in ["html", ".tally", ".chapter.lijsbet"] {
    expect not tab.overflows_horizontally(css(part))
  }
}

test "a refused sale and the quarters that are left fit a phone" {
  set_time_limit(120s)
  tab = open_at(:dinner(6), [:sell(dinner: 5), :sell(dinner: 5), :promise(:house, dinner: 5)])
  tab.resize(320, 640)
  expect tab.has_text(css(".sell"), "is promised") and tab.is_visible("2 of 4 quarters yours")
  for part in ["html", ".count.expected", ".sell"] {
    expect not tab.overflows_horizontally(css(part))
  }
}

test "the button that calls off a promise fits a phone" {
  set_time_limit(120s)
  tab = open_at(:dinner(8), [:promise(:manor, dinner: 7)], dinners: 8)
  tab.resize(320, 640)
  tab.click("The country manor")
  expect tab.has_text(css(".call-off"), "Frees ƒ1,200 of the bulb. The ƒ60 of wine money is gone.")
  for part in ["dialog", ".call-off"] { expect not tab.overflows_horizontally(css(part)) }
}

test "clicking at random never breaks the page" {
  set_time_limit(120s)
  open_tab("/").run_random_steps(150)
}

fn expect_shown(tab: BrowserTab, plain: PlainWinter) {
  earned = 240 + 20 * plain.weeks_passed + plain.earnest
  spent = earned - plain.chest - plain.set_aside()
  unpromised = if plain.has_crashed { 0 } else { plain.expected() - plain.promised() }
  ever_promised = Plan.all.filter(plan => plain.of(plan).was_promised).sum(plan => plan.cost)
  expect tab.texts(css(".count b, .count dd"))
    == [
      earned,
      plain.chest,
      plain.set_aside(),
      spent,
      plain.expected(),
      unpromised,
      if plain.has_crashed { ever_promised } else { plain.promised() },
    ].map(coins => "ƒ{coins.with_commas()}")

  (due, lack) = (plain.due(), plain.due() - plain.chest)
  warning = if lack > 0 { ", ƒ{lack} more than the chest holds" } else { "" }
  expect tab.texts(css(".due")) == if due > 0 { ["ƒ{due} due in spring{warning}"] } else { [] }

  expect tab.texts(css(".quarters"))
    == if plain.quarters < 4 { ["{plain.quarters} of 4 quarters yours"] } else { [] }
  expect tab.count(css(".choice.sell:enabled")) == Int(plain.allows(:sell))

  if plain.is_spring {
    sums = "ƒ{plain.earnest.with_commas()} of earnest money, and the stranger never came back with "
      + "the other ƒ{(4 * plain.earnest).with_commas()}."
    expect tab.has_text(css(".opening"), if plain.quarters < 4 { sums } else { "a single coin" })
    for person in Person.all {
      debt = Plan.all.filter(plan => plan.owner == person).sum(plan => plain.of(plan).debt)
      expect tab.texts(css(".{person.name} .still-owed"))
        == if debt > 0 { ["ƒ{debt} still owed"] } else { [] }
    }
  }

  flowers = Plan.all.filter(plan => plain.of(plan).stage != :unheard)
  expect tab.count(css(".flower")) == flowers.size
  for plan in flowers {
    status = match plain.of(plan).stage {
      :asked => "Waiting for an answer"
      :postponed => "Put off"
      :done => "Done for good"
      :collapsed => "Collapsed"
      else => {
        risk = if plain.is_adrift(plan, true) { "Falls with the bulb" } else { "Safe from a crash" }
        weeks = plan.weeks - plain.of(plan).weeks_worked
        "{risk}, {weeks.with_noun("week", "weeks")} to go"
      }
    }

    expect tab.name_of(flower(plan)) == "{plan.title}: {status}"
    if plain.of(plan).stage == :collapsed {
      expect tab.count(css("[data-stems={plan.name}] .stem:not(.lost, .called_off)")) == 0
    }
  }
}

// The saves include moves that aren't allowed, as one that was written by hand might.
test "the page shows the plain account's coins and plans, at any point in a saved winter" (
  seed: u16,
  dinners: Dinners,
) {
  set_time_limit(120s)
  moves = random_moves(seed, dinners)
  saved = moves[..each(seed % moves.size, moves.size)]
  var plain = PlainWinter(dinners)
  for move in saved { plain.play(move) }
  expect_shown(open_save(saved, dinners), plain)
}
