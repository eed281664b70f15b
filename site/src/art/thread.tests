test "a thread runs from the pot to blame, through the upset, to its own pot" (
  seed: Int,
  pot: Pot,
) {
  day = Morning(seed)
  points = course(day, pot)
  expect (points[points.size - 1] - layout.yard(day, pot).hearth()).length() < 25.0
  cause = day.chain.cause(pot) else return
  expect points[0] == layout.yard(day, cause).hearth()
  expect points.has(layout.crossing(day, cause, pot).upset())
}
