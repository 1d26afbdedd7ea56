import ./plain_winter { arranged_instead_of, held_up_by }

test "each request is made once by the seventh dinner, and no arrangement ever is" {
  var made = List<Plan>()
  for week in 0..7 { made.append(requests_in(week)) }
  for plan in Plan.all {
    expect made.count(other => other == plan) == if plan.is_request() { 1 } else { 0 }
  }
}

test "everyone has something to ask for, and something to arrange" (person: Person) {
  expect Plan.all.any(plan => plan.owner == person and plan.is_request())
  expect Plan.all.any(plan => plan.owner == person and not plan.is_request())
}

test "each plan rests on just what the plain account says" {
  plan = each(Plan.all)
  var sources: List<Source> = if plan.is_request() { [:bulb, :coins] } else { [] }
  for other in Plan.all {
    if held_up_by(other).has(plan) { sources.push(:plan(other)) }
    if arranged_instead_of(other).has(plan) { sources.push(:delay(other)) }
  }

  expect sources_of(plan).size == sources.size
  expect sources.all(source => sources_of(plan).has(source))
}

// The chapters' claims take each plan's owner as given. These are whom the story's lines are about.
test "each plan belongs to the person whose story it is" {
  expect Person.all.map(person => Plan.all.filter(plan => plan.owner == person)) == [
    [:roof, :portrait, :peace, :thatch, :quilt, :visit],
    [:coach, :manor, :mare, :notice, :carting],
    [:wedding, :house, :bed, :lace, :pupils],
    [:apprenticeship, :press, :sea, :pamphlet, :stars],
    [:shop, :dancing, :stall, :suitor, :ballad],
    [:brother, :attic, :reading, :teaching],
  ]
}
