import ../rules/chain { Pot }
import ../rules/morning { Morning }

test "the animal is at the bystander's feet when he falls" (seed: Int, pot: Pot) {
  day = Morning(seed)
  cause = day.chain.cause(pot) else return
  crossing = layout.crossing(day, cause, pot)
  expect (animal(crossing, cues.trips) - bystander(crossing, cues.trips)).length() < 1.0
  expect (animal(crossing, cues.dashes) - bystander(crossing, cues.dashes)).length() > 60.0
  expect (animal(crossing, cues.laps) - crossing.puddle()).length() < 35.0
}

test "a load goes from its owner to behind the family, with no jumps" (seed: Int, pot: Pot) {
  day = Morning(seed)
  cause = day.chain.cause(pot) else return
  (crossing, yard) = (layout.crossing(day, cause, pot), layout.yard(day, pot))
  expect load(crossing, yard, cues.trips) == bystander(crossing, cues.trips)
  for cue in cues.trips..cues.cheers {
    expect (load(crossing, yard, cue + 1) - load(crossing, yard, cue)).length() < 4.0
  }

  for cue in cues.turns..cues.turns_back by 15 {
    for place in 0..4 {
      behind = (yard.relative(place).x - load(crossing, yard, cue).x) * yard.facing
      expect 40.0 < behind < 150.0
    }
  }
}

test "the astrologer sets out from between the first yard and one beside it" (seed: Int) {
  day = Morning(seed)
  yards = List.filled_by(12, pot => layout.yard(day, pot))
  start = astrologer(yards[0], cues.wakes)
  expect yards[1..].any(
    other => (yards[0].middle.toward(other.middle, 0.5) - start).length() < 80.0
  )
}

test "no two mishaps share a stretch of lane" (seed: Int) {
  day = Morning(seed)
  var spots = List<Point>()
  for pot in 1..12 {
    cause = day.chain.cause(pot) else panic("only the first pot has no cause")
    spot = layout.crossing(day, cause, pot).upset()
    expect spots.all(other => (other - spot).length() >= 220.0)
    spots.push(spot)
  }
}
