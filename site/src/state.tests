import test_tabs { css, open_tab }
import ./playing {
  call_off, click_all, flower, fund, next_week, not_yet, open_at, open_save, promise, put_off_until,
  save_of, sell, text_of, wait_for_spring,
}
import ./rules/plain_winter { PlainWinter }
import ./rules/winters {
  When, moves_until, random_moves, wedding_and_trade, wedding_trade_and_coach,
}

with test_tabs

test "a winter begins at the welcome, and survives a reload" {
  tab = open_tab("/")
  expect tab.has_text(css(".paper"), "From the fourth dinner, a stranger will buy")
  tab.click("Sit down to dinner")
  tab.click(promise)
  tab.reload()
  expect tab.texts(css(".request h3")) == ["The apprenticeship"]
  expect tab.texts(css(".count.real dd")) == ["ƒ230", "ƒ0", "ƒ10"]
}

// Most page tests open a save, and don't click their way there.
test "a winter that's played by its buttons looks the same as one that's opened from a save" {
  tab = open_tab("/")
  tab.store(:local, "winter", `{"last_week":6}`)
  steps: List<(List<Text>, When)> = [
    ([promise, fund, not_yet, next_week], :dinner(2)),
    ([not_yet, next_week], :dinner(3)),
    ([not_yet, promise], :crash),
    ([], :spring),
  ]
  var screens = List<Text>()
  for (labels, when) in steps {
    click_all(tab, labels)
    put_off_until(tab, when)
    screens.push(tab.screen())
  }

  expect screens == steps.map(((_, when)) => open_at(when, wedding_trade_and_coach).screen())
}

test "answering from the garden skips the welcome" {
  tab = open_tab("/")
  tab.click(flower(:roof))
  tab.click(fund)
  expect tab.texts(css(".request h3")) == ["The wedding"]
  expect tab.texts(css(".count.real dd")) == ["ƒ60", "ƒ180", "ƒ0"]
}

test "an answer can be taken back at the table, but not once the week has passed" {
  tab = open_at(:dinner(1))
  click_all(tab, [fund, playing.take_back])
  expect tab.texts(css(".count.real dd")) == ["ƒ240", "ƒ0", "ƒ0"]
  click_all(tab, [not_yet, not_yet, not_yet, next_week])
  expect tab.is_disabled(playing.take_back)
}

test "starting over asks first" {
  tab = open_at(:dinner(1))
  click_all(tab, [fund, "Start over", "Keep playing"])
  expect tab.texts(css(".request h3")) == ["The apprenticeship"]
  click_all(tab, ["Start over", "Give it up", "Sit down to dinner"])
  expect tab.texts(css(".request h3")) == ["The wedding"]
}

test "two tabs share one winter, and can't spend the same coins" {
  first = open_at(:dinner(1))
  first.click(flower(:roof))
  second = open_tab("/")
  second.click(fund)
  expect first.texts(css(".count.real dd")) == ["ƒ40", "ƒ200", "ƒ0"]
  expect first.is_disabled(fund)
}

test "a save that can't be read gives a new winter" {
  tab = open_tab("/")
  tab.store(:local, "winter", `{"last_week":99,"moves":[]}`)
  tab.reload()
  tab.click("Sit down to dinner")
  expect tab.texts(css(".request h3")) == ["The wedding"]
}

test "a winter can be played while the device is full, and is saved whole once it isn't" {
  tab = open_tab("/")
  tab.set_storage_full(true)
  click_all(tab, ["Sit down to dinner", promise, not_yet, playing.take_back, fund])
  tab.set_storage_full(false)
  tab.click(not_yet)
  tab.reload()
  expect tab.texts(css(".count.real dd")) == ["ƒ70", "ƒ160", "ƒ10"] and tab.is_visible(next_week)
}

test "the longest winter has nine dinners" {
  tab = open_at(:dinner(1), dinners: 9)
  put_off_until(tab, :crash)
  expect tab.is_visible("Tuesday, 10 February")
  expect tab.texts(css(".count.real b")) == ["ƒ400"]
}

test "taking back a late yes brings back what it had undone, even after a reload" {
  tab = open_at(:end_of_dinner(2))
  before = tab.screen()
  click_all(tab, ["The apprenticeship", promise])
  expect tab.name_of(flower(:sea)) == "Signing on for the Indies: Collapsed"
  tab.reload()
  tab.click(playing.take_back)
  expect tab.screen() == before
}

test "the crash can't be taken back" {
  tab = open_at(:end_of_dinner(7))
  tab.click(next_week)
  expect tab.is_disabled(playing.take_back)
}

test "a new winter can have seven, eight or nine dinners" {
  tab = open_tab("/")
  var saves = Set<Text>()
  for _ in 0..20 {
    tab.click("Sit down to dinner")
    saves.add(tab.stored(:local, "winter") else panic("the winter has begun"))
    click_all(tab, ["Start over", "Give it up"])
  }

  expect saves == Set.of([6, 7, 8].map(week => "\{\"last_week\":{week},\"moves\":[]}"))
}

test "nothing at the seventh dinner tells whether it's the last" {
  screens = [7, 8, 9].map(dinners => {
    tab = open_at(:dinner(7), wedding_and_trade, dinners)
    (tab.screen(), tab.attribute(css(".count polyline"), "points"))
  })

  expect screens[0] == screens[1] == screens[2]
}

test "a tab that slept at the welcome doesn't erase the winter that another has begun" {
  tab = open_tab("/")
  newer = `{"last_week":8,"moves":[{"answer":["wedding","fund"]}]}`
  tab.store(:local, "winter", newer, is_heard: false)
  tab.click("Sit down to dinner")
  expect tab.stored(:local, "winter") == newer
  expect tab.texts(css(".request h3")) == ["The apprenticeship"]
}

test "a question about giving up isn't left open once another tab has begun a new winter" {
  first = open_at(:dinner(1))
  click_all(first, [promise, "Start over"])
  expect first.is_visible("Give it up")
  second = open_tab("/")
  click_all(second, ["Start over", "Give it up", "Sit down to dinner", fund])
  expect not first.is_visible("Give it up")
  expect first.texts(css(".count.real dd")) == ["ƒ40", "ƒ200", "ƒ0"]
}

// Each has the save that a tab is showing, and clicks that would change it.
fn ways_to_save() -> List<(List<Move>?, List<Text>)> {
  [
    (none, ["Sit down to dinner"]),
    (none, [flower(:roof), fund]),
    ([], [promise]),
    ([], [not_yet]),
    ([], ["Start over", "Give it up"]),
    ([:answer(:wedding, :fund)], [playing.take_back]),
    ([:answer(:wedding, :promise)], [flower(:wedding), call_off]),
    (moves_until(:end_of_dinner(1)), [next_week]),
    (moves_until(:dinner(4)), [sell]),
    (moves_until(:crash), [wait_for_spring]),
    (moves_until(:spring), ["Play another winter"]),
  ]
}

// Between them, these would take each of those changes.
fn newer_moves() -> List<Move> {
  whole = moves_until(:crash, [:fund(:roof, dinner: 1)], dinners: 9)
  whole[..each(0, 3, whole.size)]
}

test "no control changes a save that its tab hasn't shown, and the tab then catches up" {
  set_time_limit(120s)
  (shown, labels) = each(ways_to_save())
  newer = save_of(newer_moves(), dinners: 9)
  tab = if shown is some(shown_moves) { open_save(shown_moves) } else { open_tab("/") }
  tab.store(:local, "winter", newer, is_heard: false)
  click_all(tab, labels)
  expect tab.stored(:local, "winter") == newer
  expect tab.screen() == open_tab("/").screen()
}

// A hand-written save can hold such a move, and so can one from a stale tab of an earlier version.
test "a saved answer that wasn't allowed gets no reply, and isn't the one that's taken back" {
  tab = open_save([:answer(:wedding, :fund), :answer(:wedding, :postpone)])
  expect tab.has_text(css(".reply"), "I must tell Harmen.")
  tab.click(playing.take_back)
  expect tab.texts(css(".request h3")) == ["The wedding"]
}

test "moves that weren't allowed leave no trace on the page, even after taking an answer back" {
  set_time_limit(120s)
  seed = each(0..30)
  moves = random_moves(seed, dinners: 8)
  all_moves = moves[..(seed * 7) % moves.size]
  var plain = PlainWinter(8), allowed = List<Move>()
  for move in all_moves {
    if plain.allows(move) { allowed.push(move) }
    plain.play(move)
  }

  screens = [copy all_moves, allowed].map(save => {
    tab = open_save(save, dinners: 8)
    before = tab.screen()
    if allowed.last() is some(:answer(_, _) | :sell | :call_off(_)) { tab.click(playing.take_back) }
    (before, tab.screen())
  })

  expect screens[0] == screens[1]
}

test "two tabs can't sell more than three quarters between them" {
  first = open_at(:dinner(4))
  second = open_tab("/")
  for tab in [first, second, first] { tab.click(sell) }
  expect first.is_disabled(sell) and second.is_disabled(sell)
  expect second.texts(css(".count.real b, .quarters")) == ["ƒ450", "1 of 4 quarters yours"]
}

test "a winter that was saved before there were sales still loads, and can go on to one" {
  tab = open_tab("/")
  tab.store(
    :local,
    "winter",
    `{"last_week":7,"moves":[{"answer":["wedding","promise"]},`
      + `{"answer":["apprenticeship","fund"]},{"answer":["roof","postpone"]},"go_on",`
      + `{"answer":["shop","postpone"]},"go_on",{"answer":["brother","postpone"]},`
      + `{"answer":["coach","promise"]},"go_on"]}`,
  )
  expect tab.texts(css(".count b, .count dd"))
    == ["ƒ300", "ƒ110", "ƒ160", "ƒ30", "ƒ1,000", "ƒ400", "ƒ600"]
  tab.click(sell)
  expect tab.texts(css(".count b, .count dd"))
    == ["ƒ350", "ƒ160", "ƒ160", "ƒ30", "ƒ750", "ƒ150", "ƒ600"]
}

test "two tabs can't call off one promise twice, or back it once it's called off" {
  first = open_save([:answer(:wedding, :promise)])
  second = open_tab("/")
  for tab in [first, second] { tab.click(flower(:wedding)) }
  second.click(call_off)
  expect not first.is_visible(call_off) and not first.is_visible("Back it with real coins")
  expect first.texts(css(".count dd")) == ["ƒ230", "ƒ0", "ƒ10", "ƒ240", "ƒ0"]
}

test "a tab whose save failed catches up with another's moves, and then saves its own" {
  first = open_tab("/")
  first.click("Sit down to dinner")
  second = open_tab("/")
  first.set_storage_full(true)
  first.click(promise)
  first.set_storage_full(false)
  click_all(second, [not_yet, not_yet, not_yet, next_week])

  click_all(first, ["Dismiss", not_yet])
  for tab in [first, second] {
    expect text_of(tab, ".paper h2, .request h3") == "Sunday, 21 December | The linen shop"
    expect text_of(tab, ".count dd") == "ƒ260 | ƒ0 | ƒ0 | ƒ400 | ƒ0"
  }

  first.click(not_yet)
  first.reload()
  for tab in [first, second] {
    expect tab.name_of(flower(:shop)) == "The linen shop: Put off"
  }
}

test "no control of a tab whose save failed changes a newer save, even on a device that's full" {
  set_time_limit(120s)
  tab = open_at(:dinner(1))
  tab.set_storage_full(true)
  click_all(tab, [promise, "Dismiss"])
  tab.set_storage_full(false)
  newer = save_of(newer_moves(), dinners: 9)
  tab.store(:local, "winter", newer)
  tab.set_storage_full(each(false, true))
  labels: List<List<Text>> = [
    [not_yet],
    [playing.take_back],
    ["Start over", "Give it up"],
    [flower(:wedding), call_off],
  ]
  click_all(tab, each(labels))
  expect tab.stored(:local, "winter") == newer
  expect tab.screen() == open_tab("/").screen()
}

test "a tab whose save failed begins again if the save has gone, and says so if it fails again" {
  tab = open_at(:dinner(1))
  tab.set_storage_full(true)
  click_all(tab, [promise, "Dismiss"])
  tab.set_storage_full(false)
  replacement: Text? = each(none, some("\{\}"), some("not a save"))
  tab.store(:local, "winter", replacement)
  has_room = each(true, false)
  tab.set_storage_full(not has_room)
  tab.click(not_yet)
  tab.set_storage_full(true)
  click_all(tab, ["Sit down to dinner", fund])

  // There's one notice for each run of failures.
  if has_room {
    expect tab.is_visible("Your changes couldn't be saved on this device.")
  }

  tab.set_storage_full(false)
  tab.click(not_yet)
  tab.reload()
  expect text_of(tab, ".request h3, .count.real dd") == "The new roof | ƒ40 | ƒ200 | ƒ0"
}
