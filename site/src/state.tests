import test_tabs { css, open_tab }
import ./playing {
  click_all, flower, fund, next_week, not_yet, open_at, open_save, promise, put_off_until,
}
import ./rules/plain_winter { PlainWinter }
import ./rules/winters { random_moves, wedding_and_trade }

with test_tabs

test "answering from the garden skips the welcome" {
  tab = open_tab("/")
  tab.click(flower(:roof))
  tab.click(fund)
  expect tab.texts(css(".request h3")) == ["The wedding"]
  expect tab.texts(css(".count.real dd")) == ["ƒ60", "ƒ180", "ƒ0"]
}

test "an answer can be taken back at the table, but not once the week has passed" {
  tab = open_at(:dinner(1))
  click_all(tab, [fund, playing.take_back])
  expect tab.texts(css(".count.real dd")) == ["ƒ240", "ƒ0", "ƒ0"]
  click_all(tab, [not_yet, not_yet, not_yet, next_week])
  expect tab.is_disabled(playing.take_back)
}

test "starting over asks first" {
  tab = open_at(:dinner(1))
  click_all(tab, [fund, "Start over", "Keep playing"])
  expect tab.texts(css(".request h3")) == ["The apprenticeship"]
  click_all(tab, ["Start over", "Give it up", "Sit down to dinner"])
  expect tab.texts(css(".request h3")) == ["The wedding"]
}

test "the longest winter has nine dinners" {
  tab = open_at(:dinner(1), dinners: 9)
  put_off_until(tab, :crash)
  expect tab.is_visible("Tuesday, 10 February")
  expect tab.texts(css(".count.real b")) == ["ƒ400"]
}

test "taking back a late yes brings back what it had undone, even after a reload" {
  tab = open_at(:end_of_dinner(2))
  before = tab.screen()
  click_all(tab, ["The apprenticeship", promise])
  expect tab.name_of(flower(:sea)) == "Signing on for the Indies: Collapsed"
  tab.reload()
  tab.click(playing.take_back)
  expect tab.screen() == before
}

test "the crash can't be taken back" {
  tab = open_at(:end_of_dinner(7))
  tab.click(next_week)
  expect tab.is_disabled(playing.take_back)
}

test "a new winter can have seven, eight or nine dinners" {
  tab = open_tab("/")
  var saves = Set<Text>()
  for _ in 0..20 {
    tab.click("Sit down to dinner")
    saves.add(tab.stored(:local, "winter") else panic("the winter has begun"))
    click_all(tab, ["Start over", "Give it up"])
  }

  expect saves == Set.of([6, 7, 8].map(week => "\{\"last_week\":{week},\"moves\":[]}"))
}

test "nothing at the seventh dinner tells whether it's the last" {
  screens = [7, 8, 9].map(dinners => {
    tab = open_at(:dinner(7), wedding_and_trade, dinners)
    (tab.screen(), tab.attribute(css(".count polyline"), "points"))
  })

  expect screens[0] == screens[1] == screens[2]
}

// A hand-written save can hold such a move, and so can one from a stale tab of an earlier version.
test "a saved answer that wasn't allowed gets no reply, and isn't the one that's taken back" {
  tab = open_save([:answer(:wedding, :fund), :answer(:wedding, :postpone)])
  expect tab.has_text(css(".reply"), "I must tell Harmen.")
  tab.click(playing.take_back)
  expect tab.texts(css(".request h3")) == ["The wedding"]
}

test "moves that weren't allowed leave no trace on the page, even after taking an answer back" {
  set_time_limit(120s)
  seed = each(0..30)
  moves = random_moves(seed, dinners: 8)
  all_moves = moves[..(seed * 7) % moves.size]
  var plain = PlainWinter(8), allowed = List<Move>()
  for move in all_moves {
    if plain.allows(move) { allowed.push(move) }
    plain.play(move)
  }

  screens = [copy all_moves, allowed].map(save => {
    tab = open_save(save, dinners: 8)
    before = tab.screen()
    if allowed.last() is some(:answer(_, _) | :sell | :call_off(_)) { tab.click(playing.take_back) }
    (before, tab.screen())
  })

  expect screens[0] == screens[1]
}
