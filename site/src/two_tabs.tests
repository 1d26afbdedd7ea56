// Two tabs on a device that's sometimes full, against a plain account of README.md's rule.
import random
import test_tabs { BrowserTab, open_tab }
import ./playing { chest, next_week, not_yet, open_at, promise, save_of, take_back, text_of }
import ./rules/game { Move, replay }
import ./story/calendar { guilders, sunday }

with test_tabs

type Side = left | right
type Control = says_not_yet | says_yes | takes_back
type Step = press(Side, Control) | reload(Side) | fill_or_free

// A reload drops a tab's unsaved moves, so it's rare.
fn random_steps(seed: Int) -> List<Step> {
  var rng = random.new(u64(seed))
  List.filled_by(40, _ => {
    side = Side.all[rng.below(2)]
    match rng.below(12) {
      0 => :reload(side)
      1..=3 => :fill_or_free
      else => :press(side, Control.all[rng.below(3)])
    }
  })
}

// `known` is the save as the tab last knew it, so it has unsaved moves if it shows any others.
data PlainTab { shown: List<Move> = [], known: List<Move> = [] }

data PlainDevice {
  saved: List<Move> = [],
  is_full: Bool = false,
  tabs: List<PlainTab> = [PlainTab {}, PlainTab {}],
}

fn PlainDevice.catch_up(edit self, side: Side) {
  @tabs[Int(side)] = PlainTab { shown: @saved, known: @saved }
}

fn PlainDevice.save(edit self, side: Side, moves: List<Move>) {
  if @tabs[Int(side)].known != @saved { return @catch_up(side) }
  @tabs[Int(side)].shown = moves
  if @is_full { return }
  @saved = moves
  for each_side in Side.all {
    tab = @tabs[Int(each_side)]
    if each_side == side or tab.shown == tab.known { @catch_up(each_side) }
  }
}

// The button to click after these moves, and the moves that it would save. Where the control isn't
// on offer, the winter just goes on, as far as its last dinner.
fn button_for(control: Control, moves: List<Move>) -> (Text, List<Move>) {
  if control == :takes_back and moves.last() is some(:answer(_, _)) {
    return (take_back, moves[..moves.size - 1])
  }

  game = replay(6, moves)
  plan = game.household.plans_at(:asked).first() else {
    return if game.week < 6 {
      (next_week, moves + [:go_on])
    } else {
      button_for(:takes_back, moves)
    }
  }

  if control == :says_yes and game.allows(:answer(plan, :promise)) {
    (promise, moves + [:answer(plan, :promise)])
  } else {
    (not_yet, moves + [:answer(plan, :postpone)])
  }
}

fn expect_showing(tab: BrowserTab, moves: [Move]) {
  game = replay(6, moves)
  expect text_of(tab, ".paper h2") == "Sunday, {sunday(game.week)}"
  expect text_of(tab, ".request h3") == (game.household.plans_at(:asked).first()?.title else "")
  expect chest(tab) == guilders(game.household.purse.chest)
}

test "a move is saved if there's room, unless its tab is behind, which then catches up" {
  set_time_limit(120s)
  tabs = [open_at(:dinner(1)), open_tab("/")]
  var device = PlainDevice {}
  for step in random_steps(each(0..20)) {
    match step {
      :press(side, control) => {
        (label, moves) = button_for(control, device.tabs[Int(side)].shown)
        tabs[Int(side)].click(label)
        device.save(side, moves)
      }
      :reload(side) => {
        tabs[Int(side)].reload()
        device.catch_up(side)
      }
      :fill_or_free => {
        device.is_full = not device.is_full
        tabs[0].set_storage_full(device.is_full)
      }
    }

    expect tabs[0].stored(:local, "winter") == save_of(device.saved)
    for at, tab in tabs { expect_showing(tab, device.tabs[at].shown) }
  }
}
