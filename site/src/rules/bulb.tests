test "a rising price leaves more to promise, and the crash leaves nothing" {
  var bulb = Bulb(240)
  bulb.promise(:wedding)
  expect bulb.unpromised() == 40

  bulb.rise_to(400)
  bulb.promise(:roof)
  bulb.release(:wedding)
  expect (bulb.price(), bulb.promised(), bulb.unpromised()) == (400, 180, 220)

  bulb.crash()
  expect (bulb.price(), bulb.promised(), bulb.unpromised()) == (0, 180, 0)
}
