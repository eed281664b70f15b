// Where each player in a mishap is, at any cue.
import ../rules/cues { Cue }
import ./layout { Crossing, Yard }
import ./point { Point }
import ./timing { progress, slowing, sway }

pub fn animal(crossing: Crossing, cue: Cue) -> Point {
  if cue < cues.trips {
    return crossing.bed().toward(crossing.upset(), progress(cue, cues.dashes, cues.trips))
  }

  // It stops short, with its nose in the milk.
  brink = crossing.at(-56.0) + Point(0.0, 10.0)
  crossing.upset().toward(brink, slowing(progress(cue, cues.trips, cues.laps)))
}

// The middle of the ring that goes round an animal, and how far it reaches from there.
pub fn ring(crossing: Crossing, cue: Cue) -> Point { animal(crossing, cue) - Point(0.0, 30.0) }
pub const ring_radius = 90.0

const stroll_period = 560

// The bystander paces up and down, and is in just the wrong place when the animal comes through.
pub fn bystander(crossing: Crossing, cue: Cue) -> Point {
  along = 24.0 * sway(min(cue - cues.trips, 0), stroll_period)
  crossing.at(along) + Point(0.0, 10.0)
}

pub fn bystander_facing(crossing: Crossing, cue: Cue) -> F64 {
  is_going_on = sway(min(cue - cues.trips, 0) + stroll_period / 4, stroll_period) >= 0.0
  if is_going_on { crossing.onward } else { -crossing.onward }
}

// The spot of ground under a load that's got loose. It curves round to the gate, and then crosses
// the yard behind the family.
pub fn load(crossing: Crossing, yard: Yard, cue: Cue) -> Point {
  start = crossing.upset()
  side = (start.y - yard.middle.y).sign()
  gate = yard.at(-172.0, 22.0 + 48.0 * side)
  if cue >= cues.turns {
    rest = yard.at(-180.0, 22.0 - 36.0 * side)
    return gate.toward(rest, slowing(progress(cue, cues.turns, cues.lands)))
  }

  bend = Point(gate.x, start.toward(gate, 0.2).y)
  share = progress(cue, cues.trips, cues.turns)
  start.curving(bend, gate, share)
}

// He starts where this yard meets the next.
pub fn astrologer(yard: Yard, cue: Cue) -> Point {
  yard.at(-212.0, -50.0).toward(yard.at(-182.0, 52.0), progress(cue, cues.trips, cues.turns))
}
