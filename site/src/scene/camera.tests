import ../rules/story
import ./flood
import ./helpers { frame_shapes }

fn holds(outer: Area, inner: Area) -> Bool { outer.joined(inner) == outer }

// Something that stands on `ground`, and reaches `aside` each way and `up` from there.
fn standing(ground: Point, aside: F64, up: F64) -> Area {
  Area(ground - Point(aside, up), ground + Point(aside, 20.0))
}

fn family_and_pot(yard: Yard) -> List<Area> {
  List.filled_by(4, place => standing(yard.relative(place), 50.0, 125.0))
    + [standing(yard.girl(), 40.0, 100.0), standing(yard.hearth(), 45.0, 130.0)]
}

// What one of a pot's four lines tells of, going by where each of them is at that cue.
fn told_of(day: Morning, pot: Pot, line: Int, cue: Cue) -> List<Area> {
  yard = layout.yard(day, pot)
  cause = day.chain.cause(pot)
    else return family_and_pot(yard) + [standing(routes.astrologer(yard, cue), 45.0, 140.0)]

  crossing = layout.crossing(day, cause, pot)
  animal = standing(routes.animal(crossing, cue), 62.0, 70.0)
  lure = flood.lure(day, cause, pot)
  milk = List.filled_by(11, tenth => standing(lure.at(F64(tenth) / 10.0), 30.0, 20.0))
  ring = routes.ring(crossing, cue)
  match line {
    0 => milk + [animal, Area(ring - Point(92.0, 92.0), ring + Point(92.0, 92.0))]
    1 => [animal, standing(routes.bystander(crossing, cue), 75.0, 160.0)]
    2 => family_and_pot(yard) + [standing(routes.load(crossing, yard, cue), 60.0, 130.0)]
    else => family_and_pot(yard)
  }
}

test "wherever the story stops, the shot holds what it tells of" (seed: Int) {
  day = Morning(seed)
  for pot in 0..12 {
    for line, clause in story.sentence(day, pot) {
      time = clause.best_seen()
      things = told_of(day, pot, line, day.cue(pot, time))
      for shape in frame_shapes {
        shown = shot(day, time, shape)
        expect things.all(thing => holds(shown, thing))
      }
    }
  }
}

test "a family is in the shot from when it turns until it's cheering" (seed: Int, pot: Pot) {
  day = Morning(seed)
  things = family_and_pot(layout.yard(day, pot))
  for cue in cues.turns..=cues.cheers + 30 {
    for shape in frame_shapes {
      shown = shot(day, day.chain.spills_at(pot) + cue, shape)
      expect things.all(thing => holds(shown, thing))
    }
  }
}

test "the shot is a close-up for the whole of each rise" (seed: Int, pot: Pot) {
  day = Morning(seed)
  for cue in cues.rises..=cues.spills {
    for shape in frame_shapes {
      size = shot(day, day.chain.spills_at(pot) + cue, shape).size()

      // A very wide frame goes by its height, which is that of one yard and its lane. A tall one
      // goes by its width, which is no more than an upright phone's close-up has.
      expect size.x * size.y < 565.0 * 565.0 or size.y < 380.0 or (shape < 1.0 and size.x < 600.0)
    }
  }
}

test "the camera glides, and stays on the print" {
  (day, shape) = (Morning(each(1..6)), frame_shapes[each(0..frame_shapes.size)])
  for time in 0..clock.end {
    (now, next) = (shot(day, time, shape), shot(day, time + 1, shape))
    expect (next.middle() - now.middle()).length() < 40.0
    expect 0.95 < enlargement(next) / enlargement(now) < 1.05
    expect now.top_left.x > -0.01 and now.bottom_right.x < 1840.01 or now.size().x > 1840.0
    expect now.top_left.y > -0.01 and now.bottom_right.y < 1230.01 or now.size().y > 1230.0
  }
}
