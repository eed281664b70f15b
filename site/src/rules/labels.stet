// What the timeline says about its pots.
import ./chain { Pot }
import ./clock { Time }
import ./cues
import ./morning { Morning }
import ./plots
import ./story

fn time_of_day(time: Time) -> Text { "{clock.reading(time)} a.m." }

fn culprits(day: Morning, pot: Pot) -> Text {
  mishap = day.mishap(pot) else return "the astrologer"
  "{mishap.animal.called} and {mishap.bystander.called}"
}

fn label(day: Morning, pot: Pot, time: Time) -> Text {
  "{time_of_day(time)}: the {story.family_name(day, pot)}, thanks to {culprits(day, pot)}"
}

// What a screen reader is told while the froth is at this time.
pub fn of_moment(day: Morning, time: Time) -> Text {
  for pot in 0..plots.count {
    if cues.milk(day.cue(pot, time)) is :rising | :spilling { return label(day, pot, time) }
  }

  time_of_day(time)
}
