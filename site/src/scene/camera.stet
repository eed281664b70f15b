// Where to look, for someone who wants to follow the action from close up.
import ../rules/chain { Pot }
import ../rules/clock { Time }
import ../rules/cues { Cue }
import ../rules/morning { Morning }
import ../rules/plots
import ./area { Area }
import ./layout { Crossing, Yard }
import ./point { Point }
import ./routes
import ./timing { progress, smooth }

// A close-up shows about this many square units of the print, which is a yard and its surroundings.
const close_up_area = 560.0 * 560.0

const village = Area(Point {}, Point(layout.width, layout.height))

// A family has the picture to itself until its milk has poured, and stays in it for a first cheer.
const has_poured = cues.spills + 14
const has_cheered = cues.cheers + 40

// What's in a frame whose width is `shape` times its height. It's a close-up if the subject fits in
// one, and otherwise just large enough.
pub fn shot(day: Morning, time: Time, shape: F64) -> Area {
  wanted = subject(day, time)
  width_needed = max(wanted.size().x, wanted.size().y * shape)
  width = max(width_needed, (close_up_area * shape).sqrt())
  centered(wanted.middle(), Point(width, width / shape))
}

// An area of this size, whose middle is as near to `aim` as the print's edges allow.
pub fn centered(aim: Point, size: Point) -> Area {
  middle =
    Point(kept_inside(aim.x, size.x, layout.width), kept_inside(aim.y, size.y, layout.height))

  Area(middle - size / 2.0, middle + size / 2.0)
}

// How many times larger things look in a shot than they do when its frame holds the whole village.
pub fn enlargement(shown: Area) -> F64 {
  max(layout.width / shown.size().x, layout.height / shown.size().y)
}

// Moves the middle of a view that shows `part` of a `whole`, until it doesn't hang over an edge.
fn kept_inside(middle: F64, part: F64, whole: F64) -> F64 {
  half = min(part, whole) / 2.0
  middle.clamp(half, whole - half)
}

// All that has to be in the picture. The next animal can wake before the last family has cheered,
// and anywhere in the village, so the eye draws back to hold both before it closes in again.
fn subject(day: Morning, time: Time) -> Area {
  last = last_poured(day, time) else return stage(day, 0, time)
  (cue, finished) = (day.cue(last, time), stage(day, last, time))
  if last == plots.count - 1 {
    return finished.toward(village, glide(cue, cues.cheers + 60, cues.cheers + 300))
  }

  next = stage(day, last + 1, time)
  gap = day.chain.spills_at(last + 1) - day.chain.spills_at(last)
  finished
    .toward(next.joined(family(layout.yard(day, last))), glide(cue, has_poured, gap + cues.wakes))
    .toward(next, glide(cue, has_cheered, gap + cues.turns))
}

fn last_poured(day: Morning, time: Time) -> Pot? {
  for pot in reverse 0..plots.count {
    if day.cue(pot, time) >= has_poured { return pot }
  }

  none
}

// One pot's story goes from the spill that's to blame and the lane, after the load, to the yard.
fn stage(day: Morning, pot: Pot, time: Time) -> Area {
  yard = layout.yard(day, pot)
  cause = day.chain.cause(pot) else return home(yard).joined(astrologers_way(yard))
  crossing = layout.crossing(day, cause, pot)
  upset(crossing)
    .joined(hearth(layout.yard(day, cause)))
    .toward(
      home(yard).joined(aftermath(crossing)),
      glide(day.cue(pot, time), cues.trips + 20, cues.turns),
    )
}

fn glide(cue: Cue, from: Cue, to: Cue) -> F64 { smooth(progress(cue, from, to)) }

// The rest are the room that things need, with a little to spare, whoever is cast.

fn hearth(yard: Yard) -> Area { Area(yard.at(-30.0, -100.0), yard.at(90.0, 60.0)) }

fn family(yard: Yard) -> Area { Area(yard.at(-190.0, -160.0), yard.at(110.0, 100.0)) }

// A family, with its house in front of it and a load behind it.
fn home(yard: Yard) -> Area { Area(yard.at(-245.0, -160.0), yard.at(215.0, 100.0)) }

fn astrologers_way(yard: Yard) -> Area { Area(yard.at(-260.0, -200.0), yard.at(-140.0, 70.0)) }

// An animal from its bed, where it has its ring, to the milk, and a bystander whose load is tossed
// overhead.
fn upset(crossing: Crossing) -> Area {
  (ring, room) = (routes.ring(crossing, cues.wakes), Point(1.0, 1.0) * (routes.ring_radius + 6.0))
  Area(crossing.upset() - Point(165.0, 180.0), crossing.upset() + Point(165.0, 50.0))
    .joined(Area(ring - room, ring + room))
}

// The bystander sits, and the animal laps.
fn aftermath(crossing: Crossing) -> Area {
  Area(crossing.upset() - Point(120.0, 90.0), crossing.upset() + Point(120.0, 28.0))
}
