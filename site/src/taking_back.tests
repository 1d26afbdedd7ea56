// "Take that back", which replays the winter without its last move.
import test_tabs { css }
import ./playing {
  chest, click_all, flower, fund, next_week, not_yet, open_at, open_save, promise, sell, take_back,
  text_of,
}
import ./rules/game { Move }
import ./rules/plain_winter { PlainWinter }
import ./rules/winters { random_moves }

with test_tabs

test "an answer can be taken back at the table, but not once the week has passed" {
  tab = open_at(:dinner(1))
  click_all(tab, [fund, take_back])
  expect tab.texts(css(".count.real dd")) == ["ƒ240", "ƒ0", "ƒ0"]
  click_all(tab, [not_yet, not_yet, not_yet, next_week])
  expect tab.is_disabled(take_back)
}

test "taking back a late yes brings back what it had undone, even after a reload" {
  tab = open_at(:end_of_dinner(2))
  before = tab.screen()
  click_all(tab, ["The apprenticeship", promise])
  expect tab.name_of(flower(:sea)) == "Signing on for the Indies: Collapsed"
  tab.reload()
  tab.click(take_back)
  expect tab.screen() == before
}

test "the crash can't be taken back" {
  tab = open_at(:end_of_dinner(7))
  tab.click(next_week)
  expect tab.is_disabled(take_back)
}

test "a sale can be made while a request waits, and taken back until the week passes" {
  tab = open_at(:dinner(5))
  click_all(tab, [sell, sell, sell])
  expect text_of(tab, ".request h3") == "The canal house" and tab.is_disabled(promise)
  expect text_of(tab, ".promise small") == "The bulb has only ƒ400 left to promise."

  tab.reload()
  tab.click(take_back)
  expect chest(tab) == "ƒ480"
  click_all(tab, [promise, next_week])
  expect tab.is_disabled(take_back)
}

test "sales and answers are taken back latest first" {
  tab = open_at(:dinner(5))
  var screens = List<Text>()
  for label in [sell, promise, sell] {
    screens.push(tab.screen())
    tab.click(label)
  }

  for screen in screens.reversed() {
    tab.click(take_back)
    expect tab.screen() == screen
  }
}

// A hand-written save can hold such a move, and so can one from a stale tab of an earlier version.
test "a saved answer that wasn't allowed gets no reply, and isn't the one that's taken back" {
  tab = open_save([:answer(:wedding, :fund), :answer(:wedding, :postpone)])
  expect tab.has_text(css(".reply"), "I must tell Harmen.")
  tab.click(take_back)
  expect tab.texts(css(".request h3")) == ["The wedding"]
}

test "moves that weren't allowed leave no trace on the page, even after taking an answer back" {
  set_time_limit(120s)
  seed = each(0..30)
  moves = random_moves(seed, dinners: 8)
  all_moves = moves[..(seed * 7) % moves.size]
  var plain = PlainWinter(8), allowed = List<Move>()
  for move in all_moves {
    if plain.allows(move) { allowed.push(move) }
    plain.play(move)
  }

  screens = [copy all_moves, allowed].map(save => {
    tab = open_save(save, dinners: 8)
    before = tab.screen()
    if allowed.last() is some(:answer(_, _) | :sell | :call_off(_)) { tab.click(take_back) }
    (before, tab.screen())
  })

  expect screens[0] == screens[1]
}
