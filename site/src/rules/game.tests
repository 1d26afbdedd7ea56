test "a promise uses expected coins, and only its wine money is real" {
  var game = Game()
  game.play(:answer(:wedding, :promise))
  expect game.household.plans_at(:under_way) == [:wedding]
  expect (game.household.bulb.unpromised(), game.household.purse.chest) == (40, 230)
  expect not game.allows(:answer(:roof, :promise))
}

test "expected coins can't fill a jar" {
  var game = Game()
  game.play(:answer(:wedding, :fund))
  expect (game.household.bulb.unpromised(), game.household.purse.chest) == (240, 40)
  expect not game.allows(:answer(:roof, :fund))
}

test "a request can't be answered before it's made, or the same way twice" (answer: Answer) {
  var game = Game()
  expect not game.allows(:answer(:shop, answer))
  expect game.allows(:answer(:roof, answer))
  game.play(:answer(:roof, answer))
  expect not game.allows(:answer(:roof, answer))
}

test "a postponed request can still be granted" {
  var game = Game()
  game.play(:answer(:roof, :postpone))
  expect game.household.stage(:roof) == :postponed
  game.play(:answer(:roof, each(Answer.promise, Answer.fund)))
  expect game.household.stage(:roof) == :under_way
}
