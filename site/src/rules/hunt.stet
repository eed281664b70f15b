// The search for the one girl who sees her family's milk rise.
import ./cast { Relative }
import ./chain { Pot }
import ./clock { Time }
import ./cues
import ./morning { Morning }
import ./plots

pub type Verdict = too_soon | looked_away | found | too_late

// She has to be caught in the act. At any other time she gets the same answer as every other girl,
// so pressing all twelve gives nothing away.
pub fn judge(day: Morning, pot: Pot, time: Time) -> Verdict {
  claim if result == :found { pot == day.witness }
  claim if pot == day.witness { result != :looked_away }
  claim if pot != day.witness and cues.milk(day.cue(pot, time)) == :rising {
    result == :looked_away
  }

  claim if pot == day.witness and cues.milk(day.cue(pot, time)) == :rising { result == :found }
  claim if result == :found {
    every relative: Relative { day.mood(pot, :relative(relative), time) == :distracted }
  }

  match cues.family(day.cue(pot, time)) {
    :watching => :too_soon
    :distracted => if pot == day.witness { :found } else { :looked_away }
    :astonished | :celebrating => :too_late
  }
}

pub proof fn a_mistimed_pick_gives_nothing_away(day: Morning, pot: Pot, time: Time) {
  spec mother = day.mood(pot, :relative(:mother), time)
  claim (judge(day, pot, time) == :too_soon) == (mother == :watching)
  claim (judge(day, pot, time) == :too_late) == (mother is :astonished | :celebrating)
}

const pots_in_hint = 3

table row_name(row: Int) -> Str {
  0    => "top"
  1    => "middle"
  else => "bottom"
}

// The stretch of the morning that the first hint gives.
fn hinted_times(day: Morning) -> (Time, Time) {
  // The clock drops the seconds, and her pot has gone even by the minute that it reads.
  claim cues.milk(day.cue(day.witness, result.0)) == :warming
  claim cues.milk(day.cue(day.witness, result.1 - result.1 % 60)) is :spilling | :spilled
  claim result.1 - result.0 <= 17 * 60

  first = day.witness - day.witness % pots_in_hint
  from = clock.nearest(day.chain.spills_at(first) + cues.turns)
  until = clock.nearest(day.chain.spills_at(first + pots_in_hint - 1) + cues.turns_back)
  (from, until)
}

pub fn hints(day: Morning) -> List<Text> {
  spec plot = day.chain.plot(day.witness)
  claim result.size == 2
  claim if plot is 0..=3 { result[1] == "She lives in the top row." }
  claim if plot is 4..=7 { result[1] == "She lives in the middle row." }
  claim if plot is 8..=11 { result[1] == "She lives in the bottom row." }

  (from, until) = hinted_times(day)
  [
    "Her milk rises between {clock.reading(from)} and {clock.reading(until)}.",
    "She lives in the {row_name(plots.row(day.chain.plot(day.witness)))} row.",
  ]
}
