// How a plan stands, in words.
import ./calendar { weeks }
import ../rules/game { Game }
import ../rules/outlook { Outlook, Standing }

pub table standing_name(standing: Standing) -> Str {
  :unheard   => "Not thought of"
  :asked     => "Waiting for an answer"
  :postponed => "Put off"
  :at_risk   => "Falls with the bulb"
  :safe      => "Safe from a crash"
  :done      => "Done for good"
  :collapsed => "Collapsed"
}

pub fn status_of(game: Game, outlook: Outlook) -> Text {
  name = standing_name(outlook.standing)
  if outlook.standing is :at_risk | :safe {
    "{name}, {weeks(game.weeks_left(outlook.plan))} to go"
  } else {
    name
  }
}
