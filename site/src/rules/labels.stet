// What the timeline says about its pots.
import ./chain { Pot }
import ./clock { Time }
import ./cues
import ./inquiry { Inquiry }
import ./morning { Morning }
import ./plots
import ./story

fn time_of_day(time: Time) -> Text { "{clock.reading(time)} a.m." }

// A pot's culprits are all who made its family miss it.
fn culprits(day: Morning, pot: Pot) -> Text {
  mishap = day.mishap(pot) else return "the astrologer"
  "{mishap.animal.called} and {mishap.bystander.called}"
}

// While an inquiry is open, only culprits who have been caught are named. Naming those off its
// chain would single out the rest.
fn label(day: Morning, pot: Pot, time: Time, open: Inquiry?) -> Text {
  whose = "{time_of_day(time)}: the {story.family_name(day, pot)}"
  if open is some(going_on) and not going_on.has_culprits_of(pot) { return whose }
  "{whose}, thanks to {culprits(day, pot)}"
}

// What a pot's tip says.
pub fn of_pot(day: Morning, pot: Pot, open: Inquiry?) -> Text {
  label(day, pot, day.chain.spills_at(pot), open)
}

// What a screen reader is told while the froth is at this time.
pub fn of_moment(day: Morning, time: Time, open: Inquiry?) -> Text {
  for pot in 0..plots.count {
    if cues.milk(day.cue(pot, time)) is :rising | :spilling { return label(day, pot, time, open) }
  }

  time_of_day(time)
}

// Each name in a label is the one in that pot's sentence, and its time is that of the last line.
pub proof fn a_tip_agrees_with_the_story(day: Morning, pot: Pot) {
  spec family = story.family_name(day, pot)
  claim if story.sentence(day, pot) returns lines and of_pot(day, pot, none) returns tip {
    spec whose = "{clock.reading(lines[3].begins)} a.m.: the {family}"
    match day.mishap(pot) {
      some(mishap) => tip
          == "{whose}, thanks to {mishap.animal.called} and {mishap.bystander.called}"
        and lines[0].words.ends_with(" draws {mishap.animal.called},")
        and lines[1].words.ends_with(" {mishap.bystander.called},")
        and lines[2].words.ends_with(" the {family}’ yard,")
      none => tip == "{whose}, thanks to the astrologer"
        and lines[2].words == "to warn the {family} not to look away,"
    }
  }
}

// A screen reader's label is the tip's at another time, and is for the sentence that's running.
pub proof fn a_screen_reader_hears_of_the_pot_that_is_going(
  day: Morning,
  time: Time,
  open: Inquiry?,
) {
  claim if of_moment(day, time, open) returns spoken {
    every pot: Pot {
      if is_going(day, pot, time) {
        spoken == label(day, pot, time, open) and story.current_pot(day, time) == pot
      }
    }
  }

  claim if of_moment(day, time, open) returns spoken
      and every pot: Pot { not is_going(day, pot, time) } {
    spoken == "{clock.reading(time)} a.m."
  }
}

spec fn is_going(day: Morning, pot: Pot, time: Time) -> Bool {
  cues.rises <= day.cue(pot, time) < cues.settles
}

// So a label looks the same whether its pot is on the inquiry's chain or off it.
pub proof fn a_label_gives_no_answer_away(day: Morning, pot: Pot, time: Time, open: Inquiry) {
  claim label(day, pot, time, open)
    == if open.has_culprits_of(pot) {
      label(day, pot, time, none)
    } else {
      "{clock.reading(time)} a.m.: the {story.family_name(day, pot)}"
    }
}
