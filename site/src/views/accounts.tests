import test_tabs { BrowserTab, css }
import ../playing { book_lines, open_at }
import ../rules/winters { two_page_book }

with test_tabs

fn expect_no_sideways_scrolling(tab: BrowserTab, width: Int) {
  for cell in tab.bounding_boxes(css(".accounts td")) {
    expect 0.0 <= cell.x and cell.x + cell.width <= F64(width)
  }

  expect not tab.overflows_horizontally(css("html, .accounts td"))
}

test "on a phone, each line has its date, its item and its sums in view, and can be sorted" {
  set_time_limit(120s)
  width = each(360, 390)
  tab = open_at(:spring, [:promise(:apprenticeship, dinner: 1), :sell(dinner: 4)])
  tab.resize(width, 740)
  expect tab.has_text(css(".accounts"), "ƒ410 came in and ƒ48 went out")
  lines = book_lines(tab)
  expect lines.size == 10
  expect lines[5] == ("4 January", "A quarter of the bulb, earnest money", 50, 0)
  expect lines[9] == ("April", "The apprenticeship, toward the promise", 0, 40)
  expect_no_sideways_scrolling(tab, width)

  // A card shows each cell's label above it.
  expect tab.count(css(".accounts td:nth-child(3)[data-label='Guilders in']")) == 10
  expect tab.count(css(".accounts td:nth-child(4)[data-label='Guilders out']")) == 10

  tab.type("Sort by", "Guilders out, descending")
  expect book_lines(tab)[..2] == [lines[9], lines[1]]
  tab.type("Sort by", "Default order")
  expect book_lines(tab) == lines
}

test "at any width, no line of a long book needs scrolling sideways, on either page" {
  set_time_limit(240s)
  tab = open_at(:spring, two_page_book, dinners: 9)
  for page in ["1", "2"] {
    tab.resize(1280, 800)
    tab.click(css(".accounts button", text: page))
    lines = book_lines(tab)

    // The cards become a table at 769 px.
    for width in List.filled_by(12, step => 360 + step * 40) + [768, 769, 1920] {
      tab.resize(width, 800)
      expect book_lines(tab) == lines
      expect_no_sideways_scrolling(tab, width)
    }
  }
}
