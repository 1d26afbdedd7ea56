import test_tabs { css }
import ../playing { chest, flower, mood, open_at, open_save, text_of }
import ../rules/plain_winter { PlainWinter }
import ../rules/winters {
  Decision, Dinners, busy_winter, random_moves, two_promises, wedding_trade_and_coach,
}

with test_tabs

test "the chronicle credits the bulb only with what began from a promise" {
  tab = open_at(:spring, wedding_trade_and_coach)

  // The bulb began the wedding, its four arrangements and Joris's notice. Coins began the trade and
  // its four, and a delay began the stall.
  expect tab.texts(css(".tally dd")) == ["6", "3", "6", "0"]
  expect tab.count(css(".chapter li small")) == 6
  expect tab.texts(css(".chapter.lijsbet li")) == [
    "Lijsbet and Harmen are married. began with the bulb",
    "Lijsbet’s bedstead is finished, with tulips on every post. began with the bulb",
    "The canal house was put off until it was too late.",
  ]
  expect tab.texts(css(".chapter.pieter .verdict")) == ["None of this is owed to the bulb."]
}

test "each chapter gives what was promised and what was really spent" {
  tab = open_at(:spring, wedding_trade_and_coach)
  expect tab.texts(css(".chapter .expected-coins"))
    == [0, 400, 200, 0, 0, 0].map(coins => "ƒ{coins} promised")
  expect tab.texts(css(".chapter .real-coins"))
    == [0, 20, 60, 160, 0, 0].map(coins => "ƒ{coins} really spent")
}

test "another winter starts from the welcome" {
  tab = open_at(:spring, wedding_trade_and_coach)
  expect tab.is_visible("Other answers could have led to 8 plans that nobody thought of.")
  tab.click("Play another winter")
  expect tab.is_visible("Sit down to dinner") and tab.count(css(".flower")) == 3
}

test "each person gets their own verdict, face and sums" {
  tab = open_at(:spring, busy_winter, dinners: 8)
  expect tab.texts(css(".verdict")) == [
    "The fortune was imaginary. All of this is not.",
    "The fortune never came near.",
    "The fortune promised more, but it left something real.",
    "The fortune gave with one hand, and took with the other.",
    "The fortune promised more, but it left something real.",
    "The fortune was imaginary. All of this is not.",
  ]
  expect Person.all.map(person => mood(tab, person))
    == ["glad", "calm", "calm", "calm", "calm", "glad"]
  expect tab.texts(css(".chapter .expected-coins"))
    == ["0", "0", "1,000", "160", "0", "80"].map(coins => "ƒ{coins} promised")
  expect tab.texts(css(".chapter .real-coins"))
    == [0, 0, 100, 48, 0, 84].map(coins => "ƒ{coins} really spent")
}

test "someone whom the bulb brought only a collapse is let down" {
  tab = open_at(:spring, [:promise(:manor, dinner: 7)])
  expect tab.texts(css(".joris .verdict")) == ["The fortune raised hopes, and that is all it did."]
  expect mood(tab, :joris) == "sad"
}

const coach_and_roof: List<(Dinners, Text, Text, Text)> = [
  (7, "The fortune cost him a steady job, and found him no other.", "ƒ331", "2 | 6 | 5 | 0"),
  (8, "The fortune lured him out of the brewery, and into work he likes.", "ƒ351", "4 | 4 | 5 | 0"),
]

test "the stripped thatch and quitting the brewery have verdicts of their own" {
  (dinners, verdict, coins, figures) = each(coach_and_roof)
  tab = open_at(:spring, [:promise(:coach, dinner: 3), :promise(:roof, dinner: 4)], dinners)
  expect text_of(tab, ".trijn .verdict")
    == "The fortune took the old roof, and never brought the new one."
  expect text_of(tab, ".joris .verdict") == verdict
  expect (chest(tab), text_of(tab, ".tally dd")) == (coins, figures)
}

test "the opening counts what a late yes undid apart from what began with the bulb" {
  tab = open_at(:spring, busy_winter, dinners: 8)
  expect tab.count(css(".chapter li.collapsed")) == 4
  expect tab.texts(css(".tally dd")) == ["12", "3", "1", "1"]
  expect tab.has_text(css(".opening"), "once worth ƒ5,200 has come up")
}

test "the fortune didn't only raise hopes if its promise cost Maritge her stall" {
  expect open_at(:spring).has_text(css(".chapter.maritge"), "Maritge has a stall on Saturdays")
  tab = open_at(:spring, [:promise(:shop, dinner: 4)])
  expect tab.texts(css(".maritge li")) == [
    "The shop is to let again, with Maritge’s shelves in it.",
    "Maritge has let the stall go, for the sake of the shop.",
  ]
  expect tab.texts(css(".maritge .verdict"))
    == ["The fortune undid what was already begun, and left nothing in its place."]
  expect mood(tab, :maritge) == "sad"
}

test "the fortune gave and took if its promise taught Pieter a trade and ended his voyage" {
  tab = open_at(:spring, [:promise(:apprenticeship, dinner: 3)], dinners: 9)
  expect tab.has_text(css(".chapter.pieter"), "Pieter has told the recruiter")
  expect tab.texts(css(".pieter .verdict"))
    == ["The fortune gave with one hand, and took with the other."]
  expect mood(tab, :pieter) == "calm"
}

test "the fortune gave and took even if the plan that it promised late collapsed too" {
  tab = open_at(:spring, [:promise(:apprenticeship, dinner: 1), :promise(:shop, dinner: 4)])
  expect tab.texts(css(".maritge li")) == [
    "All Haarlem is singing Maritge’s ballad. began with the bulb",
    "The shop is to let again, with Maritge’s shelves in it.",
    "Maritge has let the stall go, for the sake of the shop.",
  ]
  expect tab.texts(css(".maritge .verdict"))
    == ["The fortune gave with one hand, and took with the other."]
  expect tab.texts(css(".pieter .verdict")) == ["The fortune was imaginary. All of this is not."]
}

test "the fortune gave nothing if the trade wasn't learned in time" {
  expect open_at(:spring, [:promise(:apprenticeship, dinner: 3)]).texts(css(".pieter .verdict"))
    == ["The fortune undid what was already begun, and left nothing in its place."]
}

test "the fortune took nothing if the late yes came from the chest" {
  tab = open_at(:spring, [:fund(:apprenticeship, dinner: 3)], dinners: 9)
  expect tab.texts(css(".pieter .verdict")) == ["None of this is owed to the bulb."]
}

const tallies: List<(List<Decision>, Dinners, List<Int>)> = [
  ([:promise(:apprenticeship, dinner: 3)], 9, [5, 0, 3, 2]),
  ([:promise(:apprenticeship, dinner: 3)], 7, [2, 3, 3, 2]),
  ([:fund(:apprenticeship, dinner: 3)], 9, [0, 0, 8, 2]),
  ([:promise(:wedding, dinner: 1), :fund(:wedding, dinner: 2)], 7, [5, 0, 3, 0]),
]

test "the opening's last figure is what was begun without the bulb and lost, even if that's 0" {
  (decisions, dinners, figures) = each(tallies)
  tab = open_at(:spring, decisions, dinners)
  expect tab.texts(css(".tally dd")) == figures.map(count => "{count}")
  expect tab.texts(css(".tally dt")) == [
    "begun with the bulb, and done",
    "begun with the bulb, and lost",
    "begun without it, and done",
    "begun without it, and lost",
  ]
}

test "the opening's figures add up to the plans that were ever under way" {
  set_time_limit(120s)
  seed = each(0..12)
  dinners: Dinners = 7 + seed % 3
  moves = random_moves(seed, dinners, reluctance: seed % 4 * 2)
  var plain = PlainWinter(dinners), begun = Set<Plan>()
  for move in moves {
    plain.play(move)
    for plan in Plan.all.filter(plan => plain.of(plan).stage == :under_way) { begun.add(plan) }
  }

  figures = open_save(moves, dinners).texts(css(".tally dd"))
  expect figures.sum(figure => figure.to_int() else panic("not a number")) == begun.size
}

test "the chest pays the earlier request first, and each chapter says what's still owed" {
  decisions: List<Decision> = [:fund(:roof, dinner: 7), :fund(:portrait, dinner: 7)]
  tab = open_at(:spring, two_promises + decisions)
  expect tab.texts(css(".lijsbet footer span"))
    == ["ƒ200 promised", "ƒ12 really spent", "ƒ48 still owed"]
  expect tab.texts(css(".pieter footer span"))
    == ["ƒ160 promised", "ƒ8 really spent", "ƒ40 still owed"]
  expect tab.count(css(".still-owed")) == 2
  expect tab.has_text(css(".accounts"), "You still owe ƒ88 for")
}

test "someone whose sum was paid in full has nothing still owed" {
  decisions: List<Decision> = [:fund(:roof, dinner: 7), :fund(:brother, dinner: 7)]
  tab = open_at(:spring, two_promises + decisions)
  expect tab.texts(css(".lijsbet footer span")) == ["ƒ200 promised", "ƒ60 really spent"]
  expect tab.texts(css(".pieter footer span"))
    == ["ƒ160 promised", "ƒ40 really spent", "ƒ8 still owed"]
  expect tab.count(css(".still-owed")) == 1
}

test "no chapter has anything still owed if the chest could pay" {
  tab = open_at(:spring, [:promise(:apprenticeship, dinner: 3)], dinners: 9)
  expect not tab.screen().contains("still owed")
}

test "the order of payment is that of the requests, and not of the promises or the deeds" {
  // The trade is promised and finished first. The chest is left with ƒ42, for sums of ƒ50 and ƒ40.
  tab = open_at(
    :spring,
    [
      :promise(:apprenticeship, dinner: 1),
      :promise(:wedding, dinner: 2),
      :fund(:shop, dinner: 8),
      :fund(:brother, dinner: 8),
    ],
    dinners: 8,
  )
  expect tab.texts(css(".lijsbet .still-owed, .pieter .still-owed"))
    == ["ƒ8 still owed", "ƒ40 still owed"]
}

test "only the yes that savings and wages didn't cover began with the bulb" {
  decisions: List<Decision> = [
    :sell(dinner: 7),
    :fund(:wedding, dinner: 7),
    :fund(:apprenticeship, dinner: 7),
    :fund(:roof, dinner: 7),
  ]
  eve = open_at(:end_of_dinner(7), decisions)
  for plan in [Plan.wedding, :apprenticeship, :roof] {
    expect eve.name_of(flower(plan)).contains("Safe from a crash")
  }

  tab = open_at(:spring, decisions)
  expect tab.texts(css(".lijsbet .verdict, .pieter .verdict"))
    == ["None of this is owed to the bulb.", "None of this is owed to the bulb."]
  expect tab.texts(css(".trijn .verdict")) == ["The fortune was imaginary. All of this is not."]
  expect tab.texts(css(".chapter li:has(small)"))
    == ["The roof is tiled, and Trijn sleeps dry. began with the bulb"]
  expect tab.texts(css(".tally dd")) == ["1", "0", "7", "0"]
}

test "the fortune gave and took if earnest money opened the shop and ended the stall" {
  tab = open_at(:spring, [:sell(dinner: 4), :fund(:brother, dinner: 4), :fund(:shop, dinner: 4)])
  expect tab.name_of(flower(:stall)) == "A market stall: Collapsed"
  expect tab.texts(css(".chapter li:has(small)")) == [
    "The shop is open, with Maritge’s name over the door. began with the bulb",
    "Neel can read. began with the bulb",
    "Nine orphans can write their names, because of Neel. began with the bulb",
  ]
  expect tab.texts(css(".maritge .verdict"))
    == ["The fortune gave with one hand, and took with the other."]
  expect tab.texts(css(".tally dd")) == ["3", "0", "7", "1"]
}

test "a week later, wages cover the same shop, and the sale gets no credit" {
  tab = open_at(:spring, [:sell(dinner: 5), :fund(:brother, dinner: 5), :fund(:shop, dinner: 5)])
  expect tab.count(css(".chapter li small")) == 0
  expect tab.texts(css(".maritge .verdict")) == ["None of this is owed to the bulb."]
  expect tab.texts(css(".tally dd")) == ["0", "0", "10", "1"]
}

test "without a sale, the opening says that the bulb never brought in a coin" {
  expect open_at(:spring, two_promises).texts(css(".opening .aside")) == [
    "The bulb that was once worth ƒ3,800 has come up. It is a very nice tulip. It never brought "
      + "in a single coin, and this is what it did.",
  ]
}
