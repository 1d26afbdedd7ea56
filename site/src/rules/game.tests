import ./winters { Decision, When, game_at }

test "a promise uses expected coins, and only its wine money is real" {
  var game = game_at(:dinner(1))
  game.play(:answer(:wedding, :promise))
  expect game.household.plans_at(:under_way) == [:wedding]
  expect (game.household.bulb.unpromised(), game.household.purse.chest) == (40, 230)
  expect not game.allows(:answer(:roof, :promise))
}

test "expected coins can't fill a jar" {
  var game = game_at(:dinner(1))
  game.play(:answer(:wedding, :fund))
  expect (game.household.bulb.unpromised(), game.household.purse.chest) == (240, 40)
  expect not game.allows(:answer(:roof, :fund))
}

test "a request can't be answered before it's made, or the same way twice" (answer: Answer) {
  var game = game_at(:dinner(1))
  expect not game.allows(:answer(:shop, answer))
  expect game.allows(:answer(:roof, answer))
  game.play(:answer(:roof, answer))
  expect not game.allows(:answer(:roof, answer))
}

test "a postponed request can still be granted" {
  var game = game_at(:dinner(1))
  game.play(:answer(:roof, :postpone))
  expect game.household.stage(:roof) == :postponed
  game.play(:answer(:roof, each(Answer.promise, Answer.fund)))
  expect game.household.stage(:roof) == :under_way
}

test "a dinner doesn't end while someone is waiting for an answer" {
  expect not game_at(:dinner(1)).allows(:go_on)
}

test "a promise needs real wine money, however much the bulb is worth" {
  var game = game_at(:dinner(3), [:fund(:wedding, dinner: 1)])
  expect game.allows(:answer(:coach, :promise))
  game.play(:answer(:brother, :fund))
  expect not game.allows(:answer(:coach, :promise))
}

test "nothing is granted after the crash, and nothing follows spring" (move: Move) {
  expect game_at(:crash).allows(move) == (move == :go_on)
  expect not game_at(:spring).allows(move)
}

test "a promise can take exactly what's left of the bulb" {
  var game = game_at(:dinner(2), [:promise(:apprenticeship, dinner: 1)])
  expect game.household.bulb.unpromised() == 240
  game.play(:answer(:shop, :promise))
  expect (game.household.stage(:shop), game.household.bulb.unpromised()) == (:under_way, 0)
}

test "a jar can take the last coin in the chest" {
  var game = game_at(:dinner(3), [:fund(:wedding, dinner: 1)])
  expect game.household.purse.chest == 80
  game.play(:answer(:brother, :fund))
  expect (game.household.stage(:brother), game.household.purse.chest) == (:under_way, 0)
}

test "wine money can take the last coin in the chest" {
  var game = game_at(:dinner(4), [:fund(:wedding, dinner: 1), :fund(:brother, dinner: 3)])
  expect game.household.purse.chest == 20
  game.play(:answer(:coach, :promise))
  expect (game.household.stage(:coach), game.household.purse.chest) == (:under_way, 0)
}

test "calling off frees the bulb, and brings down just what rested only on that promise" {
  var game = game_at(:dinner(6), [:promise(:wedding, dinner: 1), :promise(:house, dinner: 5)])
  purse = copy game.household.purse
  game.play(:call_off(:house))
  expect game.household.plans_at(:collapsed) == [:house, :dancing]
  expect game.household.stage(:bed) == :under_way
  expect (game.household.bulb.promised(), game.household.purse) == (200, purse)
}

test "a request that was called off takes no other move" (answer: Answer) {
  var game = game_at(:dinner(1))
  game.play(:answer(:roof, :promise))
  game.play(:call_off(:roof))
  expect not game.allows(:answer(:roof, answer)) and not game.allows(:call_off(:roof))
}

test "only a promise for unfinished work can be called off, and only at a dinner" {
  decisions: List<Decision> = [
    :promise(:roof, dinner: 1),
    :fund(:wedding, dinner: 1),
    :promise(:coach, dinner: 3),
  ]
  (when, plans): (When, List<Plan>) =
    each((:dinner(5), [:roof, :coach]), (:dinner(6), [:coach]), (:crash, []), (:spring, []))
  game = game_at(when, decisions)
  expect Plan.all.filter(plan => game.allows(:call_off(plan))) == plans
}

test "a plan that's backed with coins goes on when its promise is called off" {
  var game = game_at(:dinner(3), [:promise(:wedding, dinner: 1), :fund(:wedding, dinner: 1)])
  game.play(:call_off(:wedding))
  expect game.household.plans_at(:collapsed) == []
  expect (game.household.bulb.promised(), game.household.purse.set_aside()) == (0, 200)
  expect not game.allows(:call_off(:wedding)) and not game.allows(:answer(:wedding, :promise))
}
