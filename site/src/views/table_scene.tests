import test_tabs { css }
import ../playing { after_clicking, next_week, not_yet, promise }

test "the asker stands, and those who were answered show it" with test_tabs {
  tab = after_clicking([promise, not_yet])
  expect tab.attribute(css(".speaking .trijn"), "data-mood") == "calm"
  expect tab.attribute(css(".seat .lijsbet"), "data-mood") == "glad"
  expect tab.attribute(css(".seat .pieter"), "data-mood") == "sad"
  expect tab.texts(css(".reply"))
    == ["Pieter: “Never mind. I hear the Company takes boys for nothing.”"]
}

test "backing the wedding gets a reply of its own, which a reload keeps" with test_tabs {
  tab = after_clicking([promise])
  thanks = tab.texts(css(".reply"))
  for label in [not_yet, not_yet, next_week, not_yet, "The wedding", "Back it with real coins"] {
    tab.click(label)
  }

  second = tab.texts(css(".reply"))
  expect second != thanks and second[0].starts_with("Lijsbet: ")
  tab.reload()
  expect tab.texts(css(".reply")) == second
}
