import test_tabs { BrowserTab, css }
import ../playing {
  book_lines, chest, click_all, fund, next_week, not_yet, open_at, open_save, put_off_until, sell,
  text_of, wait_for_spring,
}
import ../rules/game { allowed_moves }
import ../rules/winters {
  Decision, Dinners, every_time, random_moves, two_promises, wedding_and_trade,
}

with test_tabs

test "real and expected coins are shown apart, and each adds up" {
  tab = open_at(:dinner(2), wedding_and_trade)
  expect tab.texts(css(".count.real b, .count.real dd")) == ["ƒ260", "ƒ90", "ƒ160", "ƒ10"]
  expect tab.texts(css(".count.expected b, .count.expected dd")) == ["ƒ400", "ƒ200", "ƒ200"]
}

test "the chart has a point for each Sunday so far" {
  tab = open_at(:dinner(3), wedding_and_trade)
  expect tab.texts(css(".count.expected b, .count.expected dd")) == ["ƒ640", "ƒ440", "ƒ200"]
  expect tab.attribute(css(".count polyline"), "points") == "5,36 25,29 45,20 45,20"
}

test "spring counts a promise that coins have paid off among those that had been made" {
  tab = open_at(:spring, [:promise(:wedding, dinner: 3), :fund(:wedding, dinner: 4)])
  expect tab.texts(css(".lijsbet .expected-coins")) == ["ƒ200 promised"]
  expect tab.texts(css(".count.expected dl")) == ["left to promise ƒ0 had been promised ƒ200"]
}

test "the chart still draws the whole bulb's price" {
  tab = open_at(:dinner(6))
  points = tab.attribute(css(".count polyline"), "points")
  tab.click(sell)
  expect tab.attribute(css(".count polyline"), "points") == points
}

test "the bulb stands at ƒ6,700 at the ninth dinner" {
  tab = open_at(:dinner(9), dinners: 9)
  expect tab.has_text(css("hgroup .eyebrow"), "Dinner 9")
  expect tab.texts(css(".count.expected b")) == ["ƒ6,700"]
}

fn notice(tab: BrowserTab) -> List<Text> { tab.texts(css(".count.real .due")) }

// What's said to be due as each dinner begins, at the crash and in spring.
fn notices(decisions: [Decision], dinners: Dinners) -> List<Text> {
  every_time(dinners).map(when => notice(open_at(when, decisions, dinners)).join(""))
}

test "a promise is due from the dinner at which its work is finished, until spring" {
  due = "ƒ40 due in spring"
  expect notices([:promise(:apprenticeship, dinner: 3)], dinners: 9)
    == ["", "", "", "", "", "", "", due, due, due, ""]
}

const nothing_due: List<(List<Decision>, Dinners)> = [
  ([:promise(:apprenticeship, dinner: 3)], 7),
  ([:fund(:apprenticeship, dinner: 3)], 9),
  ([:promise(:wedding, dinner: 1), :fund(:wedding, dinner: 2)], 7),
]

test "nothing is ever due for work that's unfinished, or that has coins set aside" {
  (decisions, dinners) = each(nothing_due)
  expect notices(decisions, dinners).all(words => words == "")
}

test "coins that are due can still be spent, and the notice then says what the chest lacks" {
  (request, left, lack) = each(("The family portrait", 2, 88), ("A home for Wim", 82, 8))
  tab = open_at(:dinner(7), two_promises)
  expect tab.texts(css(".count.real dd")) == ["ƒ342", "ƒ0", "ƒ18"]
  expect notice(tab) == ["ƒ90 due in spring"]

  click_all(tab, [not_yet, "The new roof", fund, request, fund])
  warning = "ƒ90 due in spring, ƒ{lack} more than the chest holds"
  expect chest(tab) == "ƒ{left}" and notice(tab) == [warning]
  tab.click(next_week)
  expect tab.is_visible("Nobody bids.") and notice(tab) == [warning]
}

test "a chest that holds just what's due lacks nothing" {
  // ƒ360 has come in, and the wine money and two jars take ƒ310 of it.
  decisions: List<Decision> = [
    :promise(:wedding, dinner: 1),
    :promise(:manor, dinner: 7),
    :fund(:portrait, dinner: 7),
    :fund(:brother, dinner: 7),
  ]
  tab = open_at(:crash, decisions)
  expect chest(tab) == "ƒ50" and notice(tab) == ["ƒ50 due in spring"]
}

test "a later sale can cover what's due, and changes no plan's beginning" {
  tab = open_at(:dinner(7), two_promises)
  click_all(tab, [not_yet, "The new roof", fund, "The family portrait", fund])
  expect text_of(tab, ".due") == "ƒ90 due in spring, ƒ88 more than the chest holds"
  tab.click(sell)
  expect (chest(tab), text_of(tab, ".due")) == ("ƒ192", "ƒ90 due in spring")

  put_off_until(tab, :spring)
  lines = tab.texts(css(".trijn li"))
  expect lines.has("The roof is tiled, and Trijn sleeps dry.")
  expect lines.has("The portrait is hung. Everyone in it looks rich.")
  expect tab.has_text(css(".accounts"), "leaves ƒ102 in the chest. You owe nothing.")
}

// The sum that comes after these words, or 0 if they aren't there.
fn sum_after(words: Str, text: Str) -> Int {
  (_, some(rest)) = text.cut_text("{words}ƒ") else return 0
  rest.cut(' ').0.to_int() else panic("not a sum")
}

// This reads only the page, as a player would.
test "the crash warns of all that spring takes or leaves owing, and the chapters have every debt" {
  set_time_limit(120s)
  seed = each(0..16)
  moves = allowed_moves(8, random_moves(seed, dinners: 9, reluctance: seed % 2))
  tab = open_save(moves[..moves.size - 1], dinners: 9)
  warning = notice(tab).join("")
  tab.click(wait_for_spring)
  lines = book_lines(tab).filter(((_, item, _, _)) => item.ends_with("toward the promise"))
  paid = lines.sum(((_, _, _, spent)) => spent)
  debt = sum_after("You still owe ", tab.texts(css(".accounts .prose"))[0])
  expect (sum_after("", warning), sum_after(", ", warning)) == (paid + debt, debt)
  expect tab.texts(css(".chapter .still-owed")).sum(words => sum_after("", words)) == debt
}
