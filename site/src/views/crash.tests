import test_tabs { BrowserTab, css, open_tab }
import ../playing { flower, next_week, open_at, save_of }
import ../rules/plans { Plan }
import ../rules/winters { Decision, busy_winter, game_at, moves_until, wedding_trade_and_coach }

with test_tabs

test "the crash runs through a promised plan’s arrangements, and spares the finished one" {
  tab = open_at(:crash, wedding_trade_and_coach)
  expect tab.texts(css(".news li")) == [
    "The coach will never be more than its wheels.",
    "The mare has gone back to the dealer, still biting.",
    "Without a mare, Joris has nothing to cart with.",
  ]
  expect tab.name_of(flower(:coach)) == "The gilded coach: Collapsed"
  expect tab.name_of(flower(:notice)) == "Quitting the brewery: Done for good"
  expect tab.texts(css(".count.expected b, .count.expected dd")) == ["ƒ0", "ƒ0", "ƒ600"]

  // The five deeds are the wedding, the trade, the feud, the reading and the notice.
  expect tab.texts(css(".tally dd")) == ["3", "7", "5"]
}

fn delay_of(tab: BrowserTab, target: Str) -> Text {
  style = tab.attribute(target, "style") else ""
  style.replace("--delay:", "").replace(";", "").trim()
}

test "the plans fall one at a time, each after its source and with its own line of news" {
  tab = open_at(:end_of_dinner(7), [:promise(:coach, dinner: 3)])
  tab.click(next_week)
  falls = [
    (Plan.coach, "900ms", "The coach will never be more than its wheels."),
    (Plan.mare, "1350ms", "The mare has gone back to the dealer, still biting."),
    (Plan.carting, "1800ms", "Without a mare, Joris has nothing to cart with."),
  ]
  for (plan, delay, news) in falls {
    expect delay_of(tab, css("g:has(> [data-plan={plan.name}])")) == delay
    expect delay_of(tab, css("[data-stems={plan.name}]")) == delay
    expect delay_of(tab, css(".news li", text: news)) == delay
  }
}

test "the crash says so when it finds nothing to take" {
  tab = open_at(:crash)
  expect tab.is_visible("No plan was resting on the bulb alone.")
}

test "a survivor that needed a week on Sunday still needs it on the day of the crash" {
  tab = open_at(:crash)
  expect tab.texts(css("[data-plan=stall] .weeks-left")) == ["1"]
}

test "the crash counts only its own collapses, and names the day and the last price" {
  tab = open_at(:crash, busy_winter, dinners: 8)
  expect tab.count(css(".flower.collapsed")) == 4
  expect tab.texts(css(".tally dd")) == ["3", "7", "6"]
  expect tab.is_visible("Tuesday, 3 February")
  expect tab.has_text(css(".paper"), "your bulb was worth ƒ5,200.")
}

// Plays the last dinner's last click in a window of this size.
fn crash_at_size(decisions: [Decision], width: Int, height: Int) -> BrowserTab {
  tab = open_at(:end_of_dinner(7), decisions)
  tab.resize(width, height)
  tab.click(next_week)
  tab
}

// The garden fits the window, and each of these flowers is within the part of it that shows. The
// flowers' names and heads are measured as they end up, once they've fallen.
fn expect_in_view(tab: BrowserTab, plans: [Plan], width: Int, height: Int) {
  expect not plans.is_empty()
  (garden, bed) = (tab.bounding_box(css(".scroller")), tab.bounding_box(css(".bed")))
  expect 0.0 <= garden.x and garden.x + garden.width <= F64(width)
  expect 0.0 <= bed.y and bed.y + bed.height <= F64(height)

  tab.set_reduced_motion(true)
  for plan in plans {
    box = tab.bounding_box(css(".collapsed[data-plan={plan.name}]"))
    expect garden.x <= box.x and box.x + box.width <= garden.x + garden.width
  }
}

fn falling(decisions: [Decision]) -> List<Plan> {
  game_at(:crash, decisions).household.plans_at(:collapsed)
}

// These fall at the garden's left, at its right, and at both ends.
const doomed: List<List<Decision>> = [
  [:promise(:manor, dinner: 7)],
  [:promise(:press, dinner: 7)],
  [:promise(:coach, dinner: 7), :promise(:press, dinner: 7)],
]

test "on a phone, the crash brings the garden and every falling flower into view" {
  set_time_limit(120s)
  (width, height) = each((360, 740), (740, 360))
  decisions = each(doomed)
  expect_in_view(crash_at_size(decisions, width, height), falling(decisions), width, height)
}

test "on a wide screen, where the garden is beside the table, the crash scrolls nothing" {
  set_time_limit(120s)
  expect crash_at_size(doomed[0], 1366, 700).bounding_box(css("h1")).y >= 0.0
}

test "on a tablet held sideways, the flowers that fall at both ends of the garden are in view" {
  set_time_limit(120s)
  decisions: List<Decision> = [:promise(:coach, dinner: 3), :promise(:press, dinner: 6)]
  width = each(1024, 992, 1100, 1140)
  tab = crash_at_size(decisions, width, 768)
  expect tab.texts(css(".tally .fallen dd")) == ["5"]
  expect_in_view(tab, [:coach, :mare, :carting, :press, :pamphlet], width, 768)
}

// These go past the widest window in which the garden scrolls, and have both sides of the width at
// which it moves beside the table.
const widths: List<Int> = List.filled_by(12, step => 360 + step * 80) + [991, 992, 1920]

test "at any width, every falling flower is in view, wherever the garden had been scrolled to" {
  set_time_limit(240s)
  decisions = each(doomed)
  away = if decisions[0] is :promise(:press, _) { -1000.0 } else { 1000.0 }
  tab = open_tab("/")
  for width in widths {
    tab.store(:local, "winter", save_of(moves_until(:end_of_dinner(7), decisions)))
    tab.resize(width, 768)
    tab.scroll_by(css(".scroller"), away, 0.0)
    tab.click(next_week)
    expect_in_view(tab, falling(decisions), width, 768)
  }
}

test "the falling flowers stay in view when the screen is turned, or the window is resized" {
  set_time_limit(240s)
  decisions = each(doomed)
  tab = crash_at_size(decisions, 740, 360)
  for width in widths + widths.reversed() {
    tab.resize(width, 740)
    expect_in_view(tab, falling(decisions), width, 740)
  }
}
