import ./winters { Decision, played }

test "a promise uses expected coins, and only its wine money is real" {
  var game = Game(6)
  game.play(:answer(:wedding, :promise))
  expect game.household.plans_at(:under_way) == [:wedding]
  expect (game.household.bulb.unpromised(), game.household.purse.chest) == (40, 230)
  expect not game.allows(:answer(:roof, :promise))
}

test "expected coins can't fill a jar" {
  var game = Game(6)
  game.play(:answer(:wedding, :fund))
  expect (game.household.bulb.unpromised(), game.household.purse.chest) == (240, 40)
  expect not game.allows(:answer(:roof, :fund))
}

test "a request can't be answered before it's made, or the same way twice" (answer: Answer) {
  var game = Game(6)
  expect not game.allows(:answer(:shop, answer))
  expect game.allows(:answer(:roof, answer))
  game.play(:answer(:roof, answer))
  expect not game.allows(:answer(:roof, answer))
}

test "a postponed request can still be granted" {
  var game = Game(6)
  game.play(:answer(:roof, :postpone))
  expect game.household.stage(:roof) == :postponed
  game.play(:answer(:roof, each(Answer.promise, Answer.fund)))
  expect game.household.stage(:roof) == :under_way
}

test "a dinner doesn't end while someone is waiting for an answer" {
  expect not Game(6).allows(:go_on)
}

test "a promise needs real wine money, however much the bulb is worth" {
  var game = played([:fund(:wedding, dinner: 1)], 2)
  expect game.allows(:answer(:coach, :promise))
  game.play(:answer(:brother, :fund))
  expect not game.allows(:answer(:coach, :promise))
}

test "nothing is granted after the crash, and nothing follows spring" (move: Move) {
  expect played([], 7).allows(move) == (move == :go_on)
  expect not played([], 8).allows(move)
}

test "a promise can take exactly what's left of the bulb" {
  var game = played([:promise(:apprenticeship, dinner: 1)], 1)
  expect game.household.bulb.unpromised() == 240
  game.play(:answer(:shop, :promise))
  expect (game.household.stage(:shop), game.household.bulb.unpromised()) == (:under_way, 0)
}

test "a jar can take the last coin in the chest" {
  var game = played([:fund(:wedding, dinner: 1)], 2)
  expect game.household.purse.chest == 80
  game.play(:answer(:brother, :fund))
  expect (game.household.stage(:brother), game.household.purse.chest) == (:under_way, 0)
}

test "wine money can take the last coin in the chest" {
  var game = played([:fund(:wedding, dinner: 1), :fund(:brother, dinner: 3)], 3)
  expect game.household.purse.chest == 20
  game.play(:answer(:coach, :promise))
  expect (game.household.stage(:coach), game.household.purse.chest) == (:under_way, 0)
}

test "calling off frees the bulb, and brings down just what rested only on that promise" {
  var game = played([:promise(:wedding, dinner: 1), :promise(:house, dinner: 5)], 5)
  purse = copy game.household.purse
  game.play(:call_off(:house))
  expect game.household.plans_at(:collapsed) == [:house, :dancing]
  expect game.household.stage(:bed) == :under_way
  expect (game.household.bulb.promised(), game.household.purse) == (200, purse)
}

test "a request that was called off takes no other move" (answer: Answer) {
  var game = Game(6)
  game.play(:answer(:roof, :promise))
  game.play(:call_off(:roof))
  expect not game.allows(:answer(:roof, answer)) and not game.allows(:call_off(:roof))
}

test "only a promise for unfinished work can be called off, and only at a dinner" {
  decisions: List<Decision> = [
    :promise(:roof, dinner: 1),
    :fund(:wedding, dinner: 1),
    :promise(:coach, dinner: 3),
  ]
  (week, plans): (Int, List<Plan>) = each((4, [:roof, :coach]), (5, [:coach]), (7, []), (8, []))
  game = played(decisions, week)
  expect Plan.all.filter(plan => game.allows(:call_off(plan))) == plans
}

test "a plan that's backed with coins goes on when its promise is called off" {
  var game = played([:promise(:wedding, dinner: 1), :fund(:wedding, dinner: 1)], 2)
  game.play(:call_off(:wedding))
  expect game.household.plans_at(:collapsed) == []
  expect (game.household.bulb.promised(), game.household.purse.set_aside()) == (0, 200)
  expect not game.allows(:call_off(:wedding)) and not game.allows(:answer(:wedding, :promise))
}
