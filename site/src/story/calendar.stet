// The Sundays of the winter of 1636, and what the town is saying on each.

pub table sunday(week: Int) -> Str {
  0    => "14 December"
  1    => "21 December"
  2    => "28 December"
  3    => "4 January"
  4    => "11 January"
  5    => "18 January"
  6    => "25 January"
  7    => "1 February"
  else => "8 February"
}

pub table tuesday_after(last_week: Int) -> Str {
  6    => "27 January"
  7    => "3 February"
  else => "10 February"
}

// The talk turns uneasy on the first Sunday that could be the last.
pub table gossip(week: Int) -> Str {
  0    => "A stranger has been looking over the garden wall."
  1    => "The baker has started calling you “Your Honour”."
  2    => "Weavers are selling their looms to buy bulbs."
  3    => "One bulb changed hands ten times on Friday, without leaving the ground."
  4    => "Joris has tied a bell to the flower bed, and the string to his toe."
  5    => "Everyone agrees that prices can only go up."
  6    => "The big growers are quietly selling. It could end any week now."
  7    => "The taverns are full of sellers, all telling each other to buy."
  else => "Nobody has actually seen a buyer since Thursday. This can’t last the week."
}

pub fn guilders(coins: Int) -> Text { "ƒ{coins.with_commas()}" }

pub fn weeks(count: Int) -> Text { count.with_noun("week", "weeks") }
