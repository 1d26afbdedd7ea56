// Tabs that share one winter, and catch up when they've missed a save.
import random
import test_tabs { BrowserTab, css, open_tab }
import ./playing {
  call_off, chest, click_all, flower, fund, next_week, not_yet, open_at, open_save, promise,
  save_of, sell, take_back, text_of, wait_for_spring,
}
import ./rules/game { Move, replay }
import ./rules/winters { moves_until }
import ./story/calendar { guilders, sunday }

with test_tabs

test "two tabs share one winter, and can't spend the same coins" {
  first = open_at(:dinner(1))
  first.click(flower(:roof))
  second = open_tab("/")
  second.click(fund)
  expect first.texts(css(".count.real dd")) == ["ƒ40", "ƒ200", "ƒ0"]
  expect first.is_disabled(fund)
}

test "two tabs can't sell more than three quarters between them" {
  first = open_at(:dinner(4))
  second = open_tab("/")
  for tab in [first, second, first] { tab.click(sell) }
  expect first.is_disabled(sell) and second.is_disabled(sell)
  expect second.texts(css(".count.real b, .quarters")) == ["ƒ450", "1 of 4 quarters yours"]
}

test "two tabs can't call off one promise twice, or back it once it's called off" {
  first = open_save([:answer(:wedding, :promise)])
  second = open_tab("/")
  for tab in [first, second] { tab.click(flower(:wedding)) }
  second.click(call_off)
  expect not first.is_visible(call_off) and not first.is_visible("Back it with real coins")
  expect first.texts(css(".count dd")) == ["ƒ230", "ƒ0", "ƒ10", "ƒ240", "ƒ0"]
}

test "a question about giving up isn't left open once another tab has begun a new winter" {
  first = open_at(:dinner(1))
  click_all(first, [promise, "Start over"])
  expect first.is_visible("Give it up")
  second = open_tab("/")
  click_all(second, ["Start over", "Give it up", "Sit down to dinner", fund])
  expect not first.is_visible("Give it up")
  expect first.texts(css(".count.real dd")) == ["ƒ40", "ƒ200", "ƒ0"]
}

test "a tab that slept at the welcome doesn't erase the winter that another has begun" {
  tab = open_tab("/")
  newer = `{"last_week":8,"moves":[{"answer":["wedding","fund"]}]}`
  tab.store(:local, "winter", newer, is_heard: false)
  tab.click("Sit down to dinner")
  expect tab.stored(:local, "winter") == newer
  expect tab.texts(css(".request h3")) == ["The apprenticeship"]
}

// Each has the save that a tab is showing, and clicks that would change it.
fn ways_to_save() -> List<(List<Move>?, List<Text>)> {
  [
    (none, ["Sit down to dinner"]),
    (none, [flower(:roof), fund]),
    ([], [promise]),
    ([], [not_yet]),
    ([], ["Start over", "Give it up"]),
    ([:answer(:wedding, :fund)], [take_back]),
    ([:answer(:wedding, :promise)], [flower(:wedding), call_off]),
    (moves_until(:end_of_dinner(1)), [next_week]),
    (moves_until(:dinner(4)), [sell]),
    (moves_until(:crash), [wait_for_spring]),
    (moves_until(:spring), ["Play another winter"]),
  ]
}

// Between them, these would take each of those changes.
fn newer_moves() -> List<Move> {
  whole = moves_until(:crash, [:fund(:roof, dinner: 1)], dinners: 9)
  whole[..each(0, 3, whole.size)]
}

test "no control changes a save that its tab hasn't shown, and the tab then catches up" {
  set_time_limit(120s)
  (shown, labels) = each(ways_to_save())
  newer = save_of(newer_moves(), dinners: 9)
  tab = if shown is some(shown_moves) { open_save(shown_moves) } else { open_tab("/") }
  tab.store(:local, "winter", newer, is_heard: false)
  click_all(tab, labels)
  expect tab.stored(:local, "winter") == newer
  expect tab.screen() == open_tab("/").screen()
}

test "a tab whose save failed catches up with another's moves, and then saves its own" {
  first = open_tab("/")
  first.click("Sit down to dinner")
  second = open_tab("/")
  first.set_storage_full(true)
  first.click(promise)
  first.set_storage_full(false)
  click_all(second, [not_yet, not_yet, not_yet, next_week])

  click_all(first, ["Dismiss", not_yet])
  for tab in [first, second] {
    expect text_of(tab, ".paper h2, .request h3") == "Sunday, 21 December | The linen shop"
    expect text_of(tab, ".count dd") == "ƒ260 | ƒ0 | ƒ0 | ƒ400 | ƒ0"
  }

  first.click(not_yet)
  first.reload()
  for tab in [first, second] {
    expect tab.name_of(flower(:shop)) == "The linen shop: Put off"
  }
}

test "no control of a tab whose save failed changes a newer save, even on a device that's full" {
  set_time_limit(120s)
  tab = open_at(:dinner(1))
  tab.set_storage_full(true)
  click_all(tab, [promise, "Dismiss"])
  tab.set_storage_full(false)
  newer = save_of(newer_moves(), dinners: 9)
  tab.store(:local, "winter", newer)
  tab.set_storage_full(each(false, true))
  labels: List<List<Text>> = [
    [not_yet],
    [take_back],
    ["Start over", "Give it up"],
    [flower(:wedding), call_off],
  ]
  click_all(tab, each(labels))
  expect tab.stored(:local, "winter") == newer
  expect tab.screen() == open_tab("/").screen()
}

test "a tab whose save failed begins again if the save has gone, and says so if it fails again" {
  tab = open_at(:dinner(1))
  tab.set_storage_full(true)
  click_all(tab, [promise, "Dismiss"])
  tab.set_storage_full(false)
  replacement: Text? = each(none, some("\{\}"), some("not a save"))
  tab.store(:local, "winter", replacement)
  has_room = each(true, false)
  tab.set_storage_full(not has_room)
  tab.click(not_yet)
  tab.set_storage_full(true)
  click_all(tab, ["Sit down to dinner", fund])

  // There's one notice for each run of failures.
  if has_room {
    expect tab.is_visible("Your changes couldn't be saved on this device.")
  }

  tab.set_storage_full(false)
  tab.click(not_yet)
  tab.reload()
  expect text_of(tab, ".request h3, .count.real dd") == "The new roof | ƒ40 | ƒ200 | ƒ0"
}

// This test and the next are why saving compares winters as a rule, but text after a failure.
test "a tab isn't behind if the save that it missed is of the winter that it shows" {
  tab = open_at(:dinner(1))
  tab.store(:local, "winter", `{"last_week":6}`, is_heard: false)
  tab.click(fund)
  expect tab.stored(:local, "winter") == save_of([:answer(:wedding, :fund)])
}

test "a tab whose first save failed is behind once another has begun a winter and given it up" {
  first = open_tab("/")
  first.set_storage_full(true)
  click_all(first, ["Sit down to dinner", promise, "Dismiss"])
  first.set_storage_full(false)
  click_all(open_tab("/"), ["Sit down to dinner", "Start over", "Give it up"])
  first.click(not_yet)
  expect first.is_visible("Sit down to dinner") and chest(first) == "ƒ240"
}

// The rest of this file plays two tabs on a device that's sometimes full, against a plain account
// of README.md's rule.
type Side = left | right
type Control = says_not_yet | says_yes | takes_back
type Step = press(Side, Control) | reload(Side) | fill_or_free

// A reload drops a tab's unsaved moves, so it's rare.
fn random_steps(seed: Int) -> List<Step> {
  var rng = random.new(u64(seed))
  List.filled_by(40, _ => {
    side = Side.all[rng.below(2)]
    match rng.below(12) {
      0 => :reload(side)
      1..=3 => :fill_or_free
      else => :press(side, Control.all[rng.below(3)])
    }
  })
}

// `known` is the save as the tab last knew it, so it has unsaved moves if it shows any others.
data PlainTab { shown: List<Move> = [], known: List<Move> = [] }

data PlainDevice {
  saved: List<Move> = [],
  is_full: Bool = false,
  tabs: List<PlainTab> = [PlainTab {}, PlainTab {}],
}

fn PlainDevice.catch_up(edit self, side: Side) {
  @tabs[Int(side)] = PlainTab { shown: @saved, known: @saved }
}

fn PlainDevice.save(edit self, side: Side, moves: List<Move>) {
  if @tabs[Int(side)].known != @saved { return @catch_up(side) }
  @tabs[Int(side)].shown = moves
  if @is_full { return }
  @saved = moves
  for each_side in Side.all {
    tab = @tabs[Int(each_side)]
    if each_side == side or tab.shown == tab.known { @catch_up(each_side) }
  }
}

// The button to click after these moves, and the moves that it would save. Where the control isn't
// on offer, the winter just goes on, as far as its last dinner.
fn button_for(control: Control, moves: List<Move>) -> (Text, List<Move>) {
  if control == :takes_back and moves.last() is some(:answer(_, _)) {
    return (take_back, moves[..moves.size - 1])
  }

  game = replay(6, moves)
  plan = game.household.plans_at(:asked).first() else {
    return if game.week < 6 {
      (next_week, moves + [:go_on])
    } else {
      button_for(:takes_back, moves)
    }
  }

  if control == :says_yes and game.allows(:answer(plan, :promise)) {
    (promise, moves + [:answer(plan, :promise)])
  } else {
    (not_yet, moves + [:answer(plan, :postpone)])
  }
}

fn expect_showing(tab: BrowserTab, moves: [Move]) {
  game = replay(6, moves)
  expect text_of(tab, ".paper h2") == "Sunday, {sunday(game.week)}"
  expect text_of(tab, ".request h3") == (game.household.plans_at(:asked).first()?.title else "")
  expect chest(tab) == guilders(game.household.purse.chest)
}

test "a move is saved if there's room, unless its tab is behind, which then catches up" {
  set_time_limit(120s)
  tabs = [open_at(:dinner(1)), open_tab("/")]
  var device = PlainDevice {}
  for step in random_steps(each(0..20)) {
    match step {
      :press(side, control) => {
        (label, moves) = button_for(control, device.tabs[Int(side)].shown)
        tabs[Int(side)].click(label)
        device.save(side, moves)
      }
      :reload(side) => {
        tabs[Int(side)].reload()
        device.catch_up(side)
      }
      :fill_or_free => {
        device.is_full = not device.is_full
        tabs[0].set_storage_full(device.is_full)
      }
    }

    expect tabs[0].stored(:local, "winter") == save_of(device.saved)
    for at, tab in tabs { expect_showing(tab, device.tabs[at].shown) }
  }
}
