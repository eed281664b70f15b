// How far the milk has got. It pools in each yard, runs out to a lane, and spreads along that.
import ../rules/chain { Pot }
import ../rules/clock { Time }
import ../rules/cues { Cue }
import ../rules/morning { Morning }
import ../rules/plots
import ./layout
import ./point { Point }
import ./timing { arc, progress, slowing }

// A pool gushes at first, and then creeps on for the rest of the morning.
pub fn pool_radius(cue: Cue) -> F64 {
  72.0 * slowing(progress(cue, cues.spills, cues.settles))
    + 50.0 * slowing(progress(cue, cues.spills, 700))
    + 48.0 * progress(cue, cues.spills, 3000)
}

// A trickle from a hearth to a lane.
pub data Runnel { from: Point, to: Point, lane: Int, leaves: Int, arrives: Int, is_lure: Bool }

pub fn runnels(day: Morning) -> List<Runnel> {
  causes = List.filled_by(plots.count, pot => day.chain.cause(pot))
  var all = List<Runnel>()
  for pot in 0..plots.count {
    if causes[pot] is some(cause) { all.push(lure(day, cause, pot)) }
    if not causes.has(pot) { all.push(seep(day, pot)) }
  }

  all
}

// The milk from `cause` that wakes the animal in `pot`'s mishap.
pub fn lure(day: Morning, cause: Pot, pot: Pot) -> Runnel {
  crossing = layout.crossing(day, cause, pot)
  Runnel {
    ..seep(day, cause),
    to: crossing.puddle(),
    lane: crossing.lane,
    arrives: day.chain.spills_at(pot) + cues.wakes,
    is_lure: true,
  }
}

// Milk that lures nobody is so slow that it only reaches its lane when the last mishap is over.
fn seep(day: Morning, pot: Pot) -> Runnel {
  (yard, lane) = (layout.yard(day, pot), plots.row(day.chain.plot(pot)))
  Runnel {
    from: yard.hearth(),
    to: layout.on_lane(lane, yard.at(110.0, 0.0).x),
    lane,
    leaves: day.chain.spills_at(pot) + 10,
    arrives: day.chain.spills_at(plots.count - 1) + cues.cheers,
    is_lure: false,
  }
}

pub fn Runnel.share_run(self, time: Time) -> F64 { progress(time, @leaves, @arrives) }

// A point on its winding course, from 0 at the hearth to 1 at the lane.
pub fn Runnel.at(self, share: F64) -> Point {
  bend = Point(@from.x, @from.toward(@to, 0.75).y)
  meander = (@to - @from).sideways() * (11.0 * arc(share) * (11.0 * share + @to.x).sin())
  @from.curving(bend, @to, share) + meander
}

// The stretch of a lane that one runnel has covered.
pub data Stream { lane: Int, left: F64, right: F64 }

const puddle_reach = 22.0
const stream_speed = 0.42
const longest_reach = 760.0

// A stream waits this far from a lure that has yet to arrive, so that an animal is only ever woken
// by the spill that the story blames.
const clearance = 235.0

pub fn stream(runnel: Runnel, all: [Runnel], time: Time) -> Stream? {
  if time < runnel.arrives { return none }
  Stream {
    lane: runnel.lane,
    left: runnel.to.x - reach(runnel, -1.0, all, time),
    right: runnel.to.x + reach(runnel, 1.0, all, time),
  }
}

fn reach(runnel: Runnel, way: F64, all: [Runnel], time: Time) -> F64 {
  var spread = min(flow(runnel.arrives, time), longest_reach)
  for other in all {
    distance = (other.to.x - runnel.to.x) * way
    is_ahead = other.lane == runnel.lane and distance > 0.0 and other.arrives > runnel.arrives
    if other.is_lure and is_ahead {
      spread =
        min(spread, max(distance - clearance - puddle_reach, 0.0) + flow(other.arrives, time))
    }
  }

  puddle_reach * slowing(progress(time, runnel.arrives - 4, runnel.arrives + 40)) + spread
}

// How far milk flows between two times. It quickens all morning, as more and more pots go.
fn flow(since: Int, time: Time) -> F64 {
  lateness = F64(since + time) / F64(2 * clock.end)
  F64(max(time - since, 0)) * stream_speed * lateness
}
