// A place on the print, or a step across it, with y pointing down.
pub data Point { x: F64 = 0.0, y: F64 = 0.0 }
pub Point is vector

pub fn Point.new(x: F64, y: F64) -> Point { Point { x, y } }

// A step of length one. The angle is in radians, and turns clockwise from the right.
pub fn Point.heading(angle: F64) -> Point { Point(angle.cos(), angle.sin()) }

pub fn Point.length(self) -> F64 { (@x * @x + @y * @y).sqrt() }

pub fn Point.toward(self, other: Point, share: F64) -> Point { self + (other - self) * share }

// Like `toward`, along a curve that's pulled out of line by `bend`.
pub fn Point.curving(self, bend: Point, to: Point, share: F64) -> Point {
  @toward(bend, share).toward(bend.toward(to, share), share)
}

// A step of length one, at a right angle to this one.
pub fn Point.sideways(self) -> Point { Point(@y, -@x) / max(@length(), 0.0001) }

// The point as SVG writes it in a path or a transform.
pub fn Point.svg(self) -> Text { "{tenths(@x)} {tenths(@y)}" }

pub fn tenths(number: F64) -> F64 { (number * 10.0).round() / 10.0 }

expect Point(1.26, 4.0).toward(Point(1.26, 9.0), 0.5).svg() == "1.3 6.5"
