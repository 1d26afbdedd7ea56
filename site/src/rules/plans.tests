import ./plain_winter { arranged_instead_of, held_up_by }
import ./seasons { price_in }
import ./winters { game_at }

const readme: Str = embed "../../../README.md"

test "each request is made once by the seventh dinner, and no arrangement ever is" {
  var made = List<Plan>()
  for week in 0..7 { made.append(requests_in(week)) }
  for plan in Plan.all {
    expect made.count(other => other == plan) == if plan.is_request() { 1 } else { 0 }
  }
}

test "everyone has something to ask for, and something to arrange" (person: Person) {
  expect Plan.all.any(plan => plan.owner == person and plan.is_request())
  expect Plan.all.any(plan => plan.owner == person and not plan.is_request())
}

test "each plan rests on just what the plain account says" {
  plan = each(Plan.all)
  var sources: List<Source> = if plan.is_request() { [:bulb, :coins] } else { [] }
  for other in Plan.all {
    if held_up_by(other).has(plan) { sources.push(:plan(other)) }
    if arranged_instead_of(other).has(plan) { sources.push(:delay(other)) }
  }

  expect sources_of(plan).size == sources.size
  expect sources.all(source => sources_of(plan).has(source))
}

// The chapters' claims take each plan's owner as given. These are whom the story's lines are about.
test "each plan belongs to the person whose story it is" {
  expect Person.all.map(person => Plan.all.filter(plan => plan.owner == person)) == [
    [:roof, :portrait, :peace, :thatch, :quilt, :visit],
    [:coach, :manor, :mare, :notice, :carting],
    [:wedding, :house, :bed, :lace, :pupils],
    [:apprenticeship, :press, :sea, :pamphlet, :stars],
    [:shop, :dancing, :stall, :suitor, :ballad],
    [:brother, :attic, :reading, :teaching],
  ]
}

// The cells of README.md's table whose first column has this heading, a row at a time.
fn listed(heading: Str) -> List<List<Text>> {
  block = readme.split_text("\n\n").list().first_where(block => block.starts_with("| {heading} |"))
    else panic("README.md has no table of that")
  block.lines()[2..]
    .map(line => line[2..line.size - 2].split_text(" | ").list().map(cell => copy cell))
}

test "the bulb's price and the earnest money at each dinner are those that README.md lists" {
  prices = List.filled_by(9, week => "ƒ{price_in(week).with_commas()}")
  offers = List.filled_by(9, week => {
    var game = game_at(:dinner(week + 1), dinners: 9)
    chest = game.household.purse.chest
    game.play(:sell)
    paid = game.household.purse.chest - chest
    if paid == 0 { "none" } else { "ƒ{paid}" }
  })

  expect listed("Dinner") == [["The bulb"] + prices, ["Earnest money"] + offers]
}

test "each request has the price, weeks and dinner that README.md lists, in the same order" {
  var rows = List<List<Text>>()
  for week in 0..9 {
    for plan in requests_in(week) {
      rows.push([plan.title, "ƒ{plan.cost.with_commas()}", "{plan.weeks}", "{week + 1}"])
    }
  }

  expect listed("Request") == rows

  // A dinner hears its requests, and spring pays them, in the plans' own order.
  expect rows.map(row => row[0])
    == Plan.all.filter(plan => plan.is_request()).map(plan => copy plan.title)
}

test "each arrangement has the weeks that README.md lists" {
  expect listed("Arrangement").map(row => "{row[0]}: {row[1]}")
    == Plan.all.filter(plan => not plan.is_request()).map(plan => "{plan.title}: {plan.weeks}")
}
