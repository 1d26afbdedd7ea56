import test_tabs { BrowserTab, css }
import ../playing { book_lines, open_at }
import ../rules/winters { busy_winter, two_page_book, wedding_trade_and_coach }

with test_tabs

test "the account book lists every real coin, and balances" {
  tab = open_at(:spring, wedding_trade_and_coach)
  expect tab.is_visible(
    "ƒ360 came in and ƒ240 went out, which leaves ƒ120 in the chest. You owe nothing."
  )
  lines = book_lines(tab)
  expect lines.size == 11
  expect lines[0] == ("14 December", "Savings", 240, 0)
  expect lines[10] == ("April", "The wedding, toward the promise", 0, 50)
}

test "each line of the account book has its own day, plan and reason" {
  expect book_lines(open_at(:spring, busy_winter, dinners: 8)) == [
    ("14 December", "Savings", 240, 0),
    ("14 December", "The wedding, wine money", 0, 10),
    ("21 December", "Wages put by", 20, 0),
    ("21 December", "The apprenticeship, wine money", 0, 8),
    ("28 December", "Wages put by", 20, 0),
    ("28 December", "A home for Wim, wine money", 0, 4),
    ("4 January", "Wages put by", 20, 0),
    ("11 January", "Wages put by", 20, 0),
    ("11 January", "The canal house, wine money", 0, 40),
    ("18 January", "Wages put by", 20, 0),
    ("25 January", "Wages put by", 20, 0),
    ("25 January", "A home for Wim, paid in full", 0, 80),
    ("1 February", "Wages put by", 20, 0),
    ("April", "The wedding, toward the promise", 0, 50),
    ("April", "The apprenticeship, toward the promise", 0, 40),
  ]
}

test "the account book leaves nothing out when every request was promised" {
  tab = open_at(
    :spring,
    [
      :promise(:wedding, dinner: 1),
      :promise(:apprenticeship, dinner: 2),
      :promise(:roof, dinner: 3),
      :promise(:brother, dinner: 3),
      :promise(:portrait, dinner: 4),
      :promise(:shop, dinner: 5),
      :promise(:coach, dinner: 5),
      :promise(:house, dinner: 6),
      :promise(:press, dinner: 6),
      :promise(:manor, dinner: 7),
    ],
    dinners: 9,
  )

  // These are the savings, eight weeks' wages, ten rounds of wine and five sums that were due.
  expect book_lines(tab).size == 24
  expect tab.has_text(css(".accounts"), "ƒ400 came in and ƒ376 went out")
}

test "a book that sales have made too long for one page has the rest on a second" {
  tab = open_at(:spring, two_page_book, dinners: 9)
  var lines = book_lines(tab)
  tab.click(css(".accounts button", text: "2"))
  lines += book_lines(tab)

  // These are the savings, eight weeks' wages, nine rounds of wine, two sales, three bills, and the
  // three of the sums due that the last ƒ109 reach.
  expect lines.size == 26
  expect lines.count(
    ((_, item, received, _)) => item.ends_with("earnest money") and received == 335
  ) == 2
}

test "a promise that the chest can't pay is shown as a debt" {
  // This spends ƒ10 on wine and ƒ340 on the roof and the portrait, which leaves ƒ10 for the ƒ50
  // that's due.
  tab = open_at(:spring, [
    :promise(:wedding, dinner: 1),
    :fund(:roof, dinner: 1),
    :fund(:portrait, dinner: 7),
  ])
  expect tab.has_text(css(".accounts"), "leaves ƒ0 in the chest. You still owe ƒ40 for")
}

fn expect_no_sideways_scrolling(tab: BrowserTab, width: Int) {
  for cell in tab.bounding_boxes(css(".accounts td")) {
    expect 0.0 <= cell.x and cell.x + cell.width <= F64(width)
  }

  expect not tab.overflows_horizontally(css("html, .accounts td"))
}

test "on a phone, each line has its date, its item and its sums in view, and can be sorted" {
  set_time_limit(120s)
  width = each(360, 390)
  tab = open_at(:spring, [:promise(:apprenticeship, dinner: 1), :sell(dinner: 4)])
  tab.resize(width, 740)
  expect tab.has_text(css(".accounts"), "ƒ410 came in and ƒ48 went out")
  lines = book_lines(tab)
  expect lines.size == 10
  expect lines[5] == ("4 January", "A quarter of the bulb, earnest money", 50, 0)
  expect lines[9] == ("April", "The apprenticeship, toward the promise", 0, 40)
  expect_no_sideways_scrolling(tab, width)

  // A card shows each cell's label above it.
  expect tab.count(css(".accounts td:nth-child(3)[data-label='Guilders in']")) == 10
  expect tab.count(css(".accounts td:nth-child(4)[data-label='Guilders out']")) == 10

  tab.type("Sort by", "Guilders out, descending")
  expect book_lines(tab)[..2] == [lines[9], lines[1]]
  tab.type("Sort by", "Default order")
  expect book_lines(tab) == lines
}

test "at any width, no line of a long book needs scrolling sideways, on either page" {
  set_time_limit(240s)
  tab = open_at(:spring, two_page_book, dinners: 9)
  for page in ["1", "2"] {
    tab.resize(1280, 800)
    tab.click(css(".accounts button", text: page))
    lines = book_lines(tab)

    // The cards become a table at 769 px.
    for width in List.filled_by(12, step => 360 + step * 40) + [768, 769, 1920] {
      tab.resize(width, 800)
      expect book_lines(tab) == lines
      expect_no_sideways_scrolling(tab, width)
    }
  }
}
