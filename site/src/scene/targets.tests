import ../rules/inquiry { Inquiry }
import ../rules/story
import ./camera
import ./helpers { frame_shapes }

// The middle of a figure's body. A bystander's hips rise in a somersault, and sink on sitting.
fn body_of(day: Morning, figure: Figure, time: Time) -> Point {
  match figure {
    :pot(pot) => layout.yard(day, pot).hearth() - Point(0.0, 35.0)
    :bystander(pot) => {
      cue = day.cue(pot, time)
      height = if cues.trips <= cue < cues.laps { 70.0 } else { 40.0 }
      routes.bystander(crossing_of(day, pot), cue) - Point(0.0, height)
    }
    :animal(pot) => routes.animal(crossing_of(day, pot), day.cue(pot, time)) - Point(0.0, 20.0)
    :astrologer => routes.astrologer(layout.yard(day, 0), day.cue(0, time)) - Point(0.0, 60.0)
  }
}

// Whether each figure's body, and anywhere near it, is in that figure's room and nobody else's.
fn are_all_pressable(day: Morning, figures: [Figure], time: Time) -> Bool {
  rooms = figures.map(figure => of_figure(day, figure, time))
  girls = List.filled_by(12, pot => of_girl(layout.yard(day, pot)))
  shares = rooms.map(room => share_of(room, rooms))
  for i, figure in figures {
    body = standing(body_of(day, figure, time), 20.0, 10.0, 10.0)
    if not shares[i].holds(body) or girls.any(girl => girl.overlap(body) is not none) {
      return false
    }

    if shares.count(other => other.overlap(shares[i]) is not none) != 1 { return false }
  }

  true
}

const people = List.filled_by(11, i => Figure.bystander(i + 1)) + [Figure.astrologer]
const animals = List.filled_by(11, i => Figure.animal(i + 1))
const pots = List.filled_by(12, pot => Figure.pot(pot))

test "any figure's body is in that figure's room alone" (seed: Int, time: Time) {
  for figures in [people, animals, pots] { expect are_all_pressable(Morning(seed), figures, time) }
}

// Works back from one pot to the next by "Previous event" alone, and looks at each answer as it's
// caught. The next pot is caught just where an inquiry into it would begin.
fn solve_one_mishap(day: Morning, pot: Int) {
  var case = Inquiry(day, day.chain.spills_at(pot))
  var time = case.opens_at(day)
  while case.latest != :astrologer and case.solved.is_empty() {
    expect time > 0
    figures = case.suspects(day)
    if figures.any(figure => case.pick(day, figure, time) == :caught) {
      room = of_figure(day, case.latest, time)
      expect are_all_pressable(day, figures, time)
      expect frame_shapes.all(shape => camera.shot(day, time, shape).holds(room))
    } else {
      time = story.stop_before(day, time)
    }
  }
}

test "each answer is in the followed shot, and can be pressed, at the stop where it's caught" (
  seed: Int,
) {
  for pot in 0..12 { solve_one_mishap(Morning(seed), pot) }
}

test "that holds in every morning that a shuffle can pick" {
  set_time_limit(300s)
  for seed in 1..=9999 {
    day = Morning(seed)
    for pot in 0..12 { solve_one_mishap(day, pot) }
  }
}
