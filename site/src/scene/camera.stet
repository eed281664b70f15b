// Where to look, for someone who wants to follow the action from close up.
import ../rules/clock { Time }
import ../rules/cues
import ../rules/morning { Morning }
import ../rules/plots
import ../rules/story
import ./layout { Yard }
import ./point { Point }
import ./timing { progress, smooth }

// The eye goes from the last spill to the upset in the lane, and then after the load.
pub fn focus(day: Morning, time: Time) -> Point {
  pot = story.current_pot(day, time)
  family = faces(layout.yard(day, pot))
  cause = day.chain.cause(pot) else return family
  cue = day.cue(pot, time)
  upset = layout.crossing(day, cause, pot).upset() - Point(0.0, 70.0)
  faces(layout.yard(day, pot - 1))
    .toward(upset, smooth(progress(cue, cues.wakes, cues.trips - 20)))
    .toward(family, smooth(progress(cue, cues.trips + 20, cues.rises)))
}

// After the last pot, the eye draws back to take in the whole village. This goes from 0 to 1.
pub fn drawn_back(day: Morning, time: Time) -> F64 {
  smooth(progress(day.cue(plots.count - 1, time), cues.cheers + 60, cues.cheers + 300))
}

fn faces(yard: Yard) -> Point { yard.at(-30.0, 0.0) }

test "the camera glides, and is on each family while its milk rises" {
  day = Morning(each(1..6))
  for time in 0..clock.end {
    expect (focus(day, time + 1) - focus(day, time)).length() < 40.0
  }

  for pot in 0..12 {
    rises = day.chain.spills_at(pot) + cues.rises
    expect (focus(day, rises) - layout.yard(day, pot).hearth()).length() < 80.0
  }
}
