import test_tabs { css }
import ../playing { after_clicking, fund, next_week, not_yet, promise, spring_after }

with test_tabs

test "real and expected coins are shown apart, and each adds up" {
  tab = after_clicking([promise, fund, not_yet, next_week])
  expect tab.texts(css(".count.real b, .count.real dd")) == ["ƒ260", "ƒ90", "ƒ160", "ƒ10"]
  expect tab.texts(css(".count.expected b, .count.expected dd")) == ["ƒ400", "ƒ200", "ƒ200"]
}

test "the chart has a point for each Sunday so far" {
  tab = after_clicking([promise, fund, not_yet, next_week, not_yet, next_week])
  expect tab.texts(css(".count.expected b, .count.expected dd")) == ["ƒ640", "ƒ440", "ƒ200"]
  expect tab.attribute(css(".count polyline"), "points") == "5,36 25,29 45,20 45,20"
}

test "spring counts a promise that coins have paid off among those that had been made" {
  tab = spring_after([(2, :wedding, :promise), (3, :wedding, :fund)])
  expect tab.texts(css(".lijsbet .expected-coins")) == ["ƒ200 promised"]
  expect tab.texts(css(".count.expected dl")) == ["left to promise ƒ0 had been promised ƒ200"]
}
