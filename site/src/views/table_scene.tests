import test_tabs { css }
import ../playing {
  click_all, collapsed, flower, fund, mood, next_week, not_yet, open_at, open_save, promise, sell,
  text_of,
}
import ../rules/answers { Answer }
import ../rules/game { Move }
import ../rules/plans { Person, Plan }
import ../rules/winters { When, moves_until }

with test_tabs

test "the asker stands, and those who were answered show it" {
  tab = open_at(:dinner(1))
  click_all(tab, [promise, not_yet])
  expect tab.attribute(css(".speaking .trijn"), "data-mood") == "calm"
  expect mood(tab, :lijsbet) == "glad"
  expect mood(tab, :pieter) == "sad"
  expect tab.texts(css(".reply"))
    == ["Pieter: “Never mind. I hear the Company takes boys for nothing.”"]
}

test "backing the wedding gets a reply of its own, which a reload keeps" {
  tab = open_at(:dinner(1))
  tab.click(promise)
  thanks = tab.texts(css(".reply"))
  click_all(tab, [not_yet, not_yet, next_week, not_yet, "The wedding", "Back it with real coins"])

  second = tab.texts(css(".reply"))
  expect second != thanks and second[0].starts_with("Lijsbet: ")
  tab.reload()
  expect tab.texts(css(".reply")) == second
}

// The reply to the last of these answers, at a ninth dinner before which all was put off. Three
// sales have filled the chest, so that even the manor can be backed.
fn reply_after(plan: Plan, answers: [Answer]) -> Text {
  sales: List<Move> = [:sell, :sell, :sell]
  moves = moves_until(:dinner(9), dinners: 9) + sales + answers.map(answer => :answer(plan, answer))
  open_save(moves, dinners: 9).texts(css(".reply")).join("")
}

test "a first yes of either kind gets the same thanks, and no other reply is heard twice" {
  set_time_limit(120s)
  var heard = Set<Text>()
  for plan in Plan.all.filter(plan => plan.is_request()) {
    thanks = reply_after(plan, [:promise])
    expect reply_after(plan, [:fund]) == thanks
    for words in [thanks, reply_after(plan, [:promise, :fund])] {
      expect words.starts_with("{plan.owner.title}: “") and not heard.has(words)
      heard.add(words)
    }
  }
}

test "somebody else remarks on each sale" {
  tab = open_at(:dinner(4))
  for person in ["Trijn", "Joris", "Neel"] {
    tab.click(sell)
    expect tab.texts(css(".reply"))[0].starts_with("{person}: “")
  }
}

const talk: List<(When, Text)> = [
  (:dinner(1), "A stranger has been looking over the garden wall."),
  (:dinner(4), "One bulb changed hands ten times on Friday, without leaving the ground."),
  (:dinner(7), "The big growers are quietly selling. It could end any week now."),
  (:crash, "Nobody is hungry."),
]

test "a dinner begins with the town's talk, and the candle burns until the crash" {
  (when, line) = each(talk)
  tab = open_at(when)
  expect text_of(tab, ".reply") == line
  expect tab.count(css(".snuffed .lit.flame")) == Int(when == :crash)
}

test "each face shows that person's week, in which a yes counts for more than a loss" {
  tab = open_at(:dinner(2))
  click_all(tab, [not_yet, flower(:apprenticeship), fund])
  expect collapsed(tab) == [:sea]
  expect Person.all.map(person => "{person.title} is {mood(tab, person)}") == [
    "Trijn is calm", "Joris is calm", "Lijsbet is glad", "Pieter is glad", "Maritge is sad",
    "Neel is calm",
  ]
}
