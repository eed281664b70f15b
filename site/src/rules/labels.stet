// What the timeline says about its pots.
import ./chain { Pot }
import ./clock { Time }
import ./cues
import ./inquiry { Inquiry }
import ./morning { Morning }
import ./plots
import ./story

fn time_of_day(time: Time) -> Text { "{clock.reading(time)} a.m." }

fn culprits(day: Morning, pot: Pot) -> Text {
  mishap = day.mishap(pot) else return "the astrologer"
  "{mishap.animal.called} and {mishap.bystander.called}"
}

// While an inquiry is open, only culprits who have been caught are named. Naming those off its
// chain would single out the rest.
fn label(day: Morning, pot: Pot, time: Time, open: Inquiry?) -> Text {
  whose = "{time_of_day(time)}: the {story.family_name(day, pot)}"
  if open is some(going_on) and not going_on.has_culprits_of(pot) { return whose }
  "{whose}, thanks to {culprits(day, pot)}"
}

// What a pot's tip says.
pub fn of_pot(day: Morning, pot: Pot, open: Inquiry?) -> Text {
  label(day, pot, day.chain.spills_at(pot), open)
}

// What a screen reader is told while the froth is at this time.
pub fn of_moment(day: Morning, time: Time, open: Inquiry?) -> Text {
  for pot in 0..plots.count {
    if cues.milk(day.cue(pot, time)) is :rising | :spilling { return label(day, pot, time, open) }
  }

  time_of_day(time)
}
