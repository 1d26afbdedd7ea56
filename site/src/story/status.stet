// How a plan stands, in words.
import ./calendar { weeks }
import ../rules/game { Game }
import ../rules/outlook { Footing, Outlook, Standing }
import ../rules/plans { Source }

pub table standing_name(standing: Standing) -> Str {
  :unheard   => "Not thought of"
  :asked     => "Waiting for an answer"
  :postponed => "Put off"
  :at_risk   => "Falls with the bulb"
  :safe      => "Safe from a crash"
  :done      => "Done for good"
  :collapsed => "Collapsed"
}

pub fn status_of(game: Game, outlook: Outlook) -> Text {
  name = standing_name(outlook.standing)
  if outlook.standing is :at_risk | :safe {
    "{name}, {weeks(game.weeks_left(outlook.plan))} to go"
  } else {
    name
  }
}

pub fn source_name(source: Source) -> Text {
  match source {
    :bulb => "A promise on the bulb"
    :coins => "Real coins from the chest"
    :plan(other) => other.title
    :delay(other) => "{other.title} being put off"
  }
}

pub table footing_name(footing: Footing) -> Str {
  :real       => "holds"
  :hoped      => "holds until a crash"
  :too_late   => "came too late"
  :lost       => "lost"
  :paid_off   => "paid off"
  :called_off => "called off"
  :absent     => "not given"
}
