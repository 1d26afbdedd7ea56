import test_tabs { BrowserTab, css }
import ../playing { collapsed, open_at }
import ../rules/winters { Decision }

with test_tabs

const keepsakes: List<Plan> = [:wedding, :shop, :brother, :mare, :stall, :sea, :quilt]

fn pictured(tab: BrowserTab) -> List<Plan> {
  Plan.all.filter(plan => tab.count(css("[data-keepsake={plan.name}] *")) > 0)
}

test "the picture has a keepsake for each of seven deeds" {
  tab = open_at(
    :spring,
    [
      :promise(:wedding, dinner: 1),
      :promise(:brother, dinner: 3),
      :promise(:coach, dinner: 4),
      :fund(:shop, dinner: 8),
    ],
    dinners: 9,
  )
  expect pictured(tab) == keepsakes
}

test "the picture has no keepsake of a plan that collapsed" {
  tab = open_at(:spring, [
    :promise(:wedding, dinner: 2),
    :fund(:apprenticeship, dinner: 2),
    :promise(:shop, dinner: 3),
    :promise(:brother, dinner: 4),
    :promise(:coach, dinner: 4),
  ])
  fallen = collapsed(tab)
  expect keepsakes.all(plan => fallen.has(plan))
  expect pictured(tab) == []
}

test "the picture has no keepsake of a plan that was put off or never thought of" {
  expect pictured(open_at(:spring)) == [:stall, :sea]
}

test "the picture shows the roof that the house really has" {
  (decisions, roof): (List<Decision>, Str) =
    each(([:promise(:roof, dinner: 1)], "a new tiled roof"), ([], "its old thatch"))
  tab = open_at(:spring, decisions)
  expect tab.name_of(css(".cottage")) == "The house in April, with {roof}"
}

test "a roof that was promised too late leaves bare rafters" {
  tab = open_at(:spring, [:promise(:roof, dinner: 4)])
  expect tab.name_of(css(".cottage")) == "The house in April, with bare rafters and a sailcloth"
}
