// What's said at the table about the first sale to the stranger, the second and the third.
import ../rules/plans { Person }

pub table remark(sales: Int) -> (Person, Str) {
  1    => (:trijn, "Bite every coin. I don’t care for that man’s hat.")
  2    => (:joris, "Half the bulb, to a man behind a wall! It’ll be worth double by Easter.")
  else => (:neel, "How will he get his three quarters out, and leave ours growing?")
}
