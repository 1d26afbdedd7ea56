test "each request has lines of its own" {
  requests = Plan.all.filter(plan => plan.is_request())
  lines = requests.flat_map(plan => [
    plea(plan),
    thanks(plan),
    relief(plan),
    sigh(plan),
    reproach(plan),
    shrug(plan),
  ])
  expect not lines.has("") and Set.of(lines).size == lines.size
}
