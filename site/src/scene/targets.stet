// The room round each figure, where a press that misses every drawing still counts.
import ../rules/clock { Time }
import ../rules/cues { Cue }
import ../rules/inquiry { Figure, LaterPot }
import ../rules/morning { Morning }
import ./area { Area }
import ./layout { Crossing, Yard }
import ./point { Point }
import ./routes

pub fn of_girl(yard: Yard) -> Area { standing(yard.girl(), 30.0, 84.0, 10.0) }

pub fn of_pot(yard: Yard) -> Area {
  Area(
    yard.hearth() - Point(34.0 * yard.facing, 96.0),
    yard.hearth() + Point(52.0 * yard.facing, 22.0),
  )
}

// The room that a figure takes at this moment, whoever is cast.
pub fn of_figure(day: Morning, figure: Figure, time: Time) -> Area {
  match figure {
    :pot(pot) => of_pot(layout.yard(day, pot))
    :bystander(pot) => of_bystander(crossing_of(day, pot), day.cue(pot, time))
    :animal(pot) =>
      standing(routes.animal(crossing_of(day, pot), day.cue(pot, time)), 68.0, 78.0, 20.0)
    :astrologer => upright(routes.astrologer(layout.yard(day, 0), day.cue(0, time)))
  }
}

// Animals can lie back to back, and the astrologer can stand just behind a bystander. They then
// split the room that they share, so that a near miss goes to the one that it's nearer to.
pub fn share_of(room: Area, all_rooms: [Area]) -> Area {
  var share = room
  for other in all_rooms {
    if other == room { continue }
    if room.overlap(other) is some(shared) { share = cut_at(share, shared, room, other) }
  }

  share
}

// The cut runs along the middle of what's shared, and takes off the side that `other` is on.
fn cut_at(take area: Area, shared: Area, room: Area, other: Area) -> Area {
  (cut, away) = (shared.middle(), other.middle() - room.middle())
  is_side_by_side = shared.size().x < shared.size().y
  match (is_side_by_side, (if is_side_by_side { away.x } else { away.y }) > 0.0) {
    (true, true) => area.bottom_right.x = min(area.bottom_right.x, cut.x)
    (true, false) => area.top_left.x = max(area.top_left.x, cut.x)
    (false, true) => area.bottom_right.y = min(area.bottom_right.y, cut.y)
    (false, false) => area.top_left.y = max(area.top_left.y, cut.y)
  }

  area
}

fn crossing_of(day: Morning, pot: LaterPot) -> Crossing {
  layout.crossing(day, day.chain.cause(pot) else panic("only the first pot has no cause"), pot)
}

// A fall is a somersault, and then a sit-down that lasts until well after the pot has gone.
fn of_bystander(crossing: Crossing, cue: Cue) -> Area {
  ground = routes.bystander(crossing, cue)
  if cues.trips <= cue < cues.sits { return standing(ground, 75.0, 140.0, 15.0) }
  if cues.sits <= cue < cues.turns_back {
    standing(ground, 60.0, 88.0, 15.0)
  } else {
    upright(ground)
  }
}

fn upright(ground: Point) -> Area { standing(ground, 50.0, 120.0, 15.0) }

fn standing(ground: Point, aside: F64, up: F64, down: F64) -> Area {
  Area(ground - Point(aside, up), ground + Point(aside, down))
}
