import test_tabs { css }
import ../playing { after_clicking, not_yet, promise }

test "the asker stands, and those who were answered show it" with test_tabs {
  tab = after_clicking([promise, not_yet])
  expect tab.attribute(css(".speaking .trijn"), "data-mood") == "calm"
  expect tab.attribute(css(".seat .lijsbet"), "data-mood") == "glad"
  expect tab.attribute(css(".seat .pieter"), "data-mood") == "sad"
  expect tab.texts(css(".reply"))
    == ["Pieter: “Never mind. I hear the Company takes boys for nothing.”"]
}
