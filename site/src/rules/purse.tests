test "coins pass from the chest through a jar to a bill, which is paid once" {
  var purse = Purse()
  purse.receive(0, :savings, 300)
  purse.pay(0, :wine_money(:wedding), 10)
  purse.fill_jar(:roof)
  expect (purse.chest, purse.set_aside(), purse.spent()) == (110, 180, 10)

  purse.spend_jar(5, :roof)
  purse.spend_jar(6, :roof)
  expect (purse.chest, purse.set_aside(), purse.spent()) == (110, 0, 190)
  expect purse.received() == 300
}
