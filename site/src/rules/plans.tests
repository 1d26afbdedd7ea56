test "each request is made once by the seventh dinner, and no arrangement ever is" {
  var made = List<Plan>()
  for week in 0..7 { made.append(requests_in(week)) }
  for plan in Plan.all {
    expect made.count(other => other == plan) == if plan.is_request() { 1 } else { 0 }
  }
}

test "everyone has something to ask for, and something to arrange" (person: Person) {
  expect Plan.all.any(plan => plan.owner == person and plan.is_request())
  expect Plan.all.any(plan => plan.owner == person and not plan.is_request())
}
