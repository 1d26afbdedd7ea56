// The save, which all of a browser's tabs share. A tab that has missed another's save is behind.
// When it next tries to save, it changes nothing, and catches up.
import json { Json }
import storage
import ./dialogs
import ./rules/game { LastWeek, Move }

// There's no last week until the winter has begun.
pub data Saved { last_week: LastWeek? = none, moves: List<Move> = [] }
pub Saved is Json

const slot_key = "winter"

live slot = storage.slot(slot_key, Saved {}, on.outside_change: dialogs.close_all())

// The winter that this tab shows. After a failed save, it has moves that the device doesn't.
pub live shown = @slot.value

// A save that fails leaves this text on the device, until another tab saves.
var text_before_last_save: Text? = none

pub fn save(new: Saved) {
  text = Storage.get(:local, slot_key)
  if @slot.has_failed { save_after_failure(new, text) } else { save_over_shown(new) }
  @text_before_last_save = text
}

// The device has the winter that this tab shows, unless the tab is behind, as a frozen one can be.
// `change` begins by reading the device, which catches the tab up.
fn save_over_shown(new: Saved) {
  expected = @shown
  @slot.change(on_device => if on_device == expected { on_device = copy new })
}

// The winter that's shown was never saved, so it can't tell whether the tab is behind. Any change
// to the device's text does, even one that reads as the same winter.
fn save_after_failure(new: Saved, text: Text?) {
  is_behind = text != @text_before_last_save
  if is_behind { catch_up_with(text) } else { @slot.set(new) }
}

// A slot whose save has failed takes another tab's winter only by being set to it.
fn catch_up_with(text: Text?) {
  @slot.set(json.try_decode<Saved>(text else "") else Saved {})
}
