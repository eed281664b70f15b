// Where everything stands. The print has three bands of yards, as a temple mural has, with a lane
// in front of each. Every pair of neighbors has its own stretch of lane, so mishaps never collide.
import ../rules/chain { Pot }
import ../rules/morning { Morning }
import ../rules/plots { Plot }
import ./point { Point }

pub const width = 1840.0
pub const height = 1230.0
pub const horizon = 150.0

const plot_width = 440.0
const yard_depth = 154.0

pub fn column_x(column: Int) -> F64 { 260.0 + plot_width * F64(column) }

// The middle of a lane, which winds a little.
pub fn on_lane(lane: Int, x: F64) -> Point {
  Point(x, 462.0 + 330.0 * F64(lane) + 19.0 * (x / 190.0 + 0.55 * F64(lane)).sin())
}

// A family stands on one side of its pot, so that there's no mistaking a turned head. `facing` is 1
// if they look right to watch it, and -1 if they look left. The house is beyond the pot, and the
// open end of the yard is behind their backs.
pub data Yard { middle: Point, facing: F64 }

// A spot that's `ahead` of the middle as the family sees it, and `down` the print from there.
pub fn Yard.at(self, ahead: F64, down: F64) -> Point { @middle + Point(ahead * @facing, down) }

pub fn Yard.hearth(self) -> Point { @at(30.0, 32.0) }
pub fn Yard.house(self) -> Point { @at(138.0, -14.0) }
pub fn Yard.girl(self) -> Point { @at(-34.0, 56.0) }

const relatives_spots = [(-36.0, -4.0), (-73.0, 2.0), (-110.0, 18.0), (-84.0, 62.0)]

pub fn Yard.relative(self, place: Int) -> Point {
  (ahead, down) = relatives_spots[place]
  @at(ahead, down)
}

pub fn yard(day: Morning, pot: Pot) -> Yard {
  plot = day.chain.plot(pot)
  front = on_lane(plots.row(plot), column_x(plots.column(plot)))
  Yard { middle: front - Point(0.0, yard_depth), facing: facing(day, pot) }
}

// A family has its back to trouble that comes from the side. When it comes from above, the animal
// sleeps on the side that their backs are to, so they face any other milk in that lane.
fn facing(day: Morning, pot: Pot) -> F64 {
  plot = day.chain.plot(pot)

  // The astrologer comes from next door, which is on the left if there's a yard there.
  cause = day.chain.cause(pot) else return if plots.column(plot) == 0 { -1.0 } else { 1.0 }
  step = plots.column(plot) - plots.column(day.chain.plot(cause))
  if step != 0 { return F64(step) }
  if wet_sides(day, pot) is [side] { return side }
  if day.chain.spills_at(pot) % 2 == 0 { 1.0 } else { -1.0 }
}

// If a pot is set off from the yard above, these are the ways in which that yard's milk also runs
// along the lane between them, to its other neighbors.
fn wet_sides(day: Morning, pot: Pot) -> List<F64> {
  cause = day.chain.cause(pot) else return []
  from = day.chain.plot(cause)
  if day.chain.plot(pot) != from + plots.columns { return [] }
  var sides = List<F64>()
  for other in 0..plots.count {
    step = plots.column(day.chain.plot(other)) - plots.column(from)
    if day.chain.cause(other) == cause and step != 0 { sides.push(F64(step)) }
  }

  sides
}

// The stretch of lane where a bystander is upset. `onward` is the way that the load flies, which
// is also the side that the animal comes from. An animal that would have milk running past it on
// either side sleeps on the verge.
pub data Crossing { lane: Int, x: F64, onward: F64, is_on_verge: Bool }

pub fn Crossing.at(self, along: F64) -> Point { on_lane(@lane, @x + along * @onward) }

pub fn Crossing.bed(self) -> Point {
  @at(78.0) + Point(0.0, if @is_on_verge { 64.0 } else { 20.0 })
}

pub fn Crossing.upset(self) -> Point { @at(0.0) + Point(0.0, 10.0) }
pub fn Crossing.puddle(self) -> Point { @at(-84.0) }

pub fn crossing(day: Morning, cause: Pot, pot: Pot) -> Crossing {
  (from, to) = (day.chain.plot(cause), day.chain.plot(pot))
  is_beside = plots.row(from) == plots.row(to)
  Crossing {
    lane: min(plots.row(from), plots.row(to)),
    x: (column_x(plots.column(from)) + column_x(plots.column(to))) / 2.0,
    onward: if is_beside { facing(day, pot) } else { -facing(day, pot) },
    is_on_verge: wet_sides(day, pot).size == 2,
  }
}
