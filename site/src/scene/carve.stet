// The knife: these turn points into SVG paths that look cut by hand.
import math { pi }
import ./point { Point }

// A smooth closed shape, which cuts the corners of these points.
pub fn outline(points: [Point]) -> Text {
  last = points.last() else return ""
  var path = "M{last.toward(points[0], 0.5).svg()}"
  for i, point in points {
    next = points[(i + 1) % points.size]
    path.add("Q{point.svg()} {point.toward(next, 0.5).svg()}")
  }

  path + "Z"
}

pub fn line(points: [Point]) -> Text { "M" + points.map(point => point.svg()).join("L") }

// A closed shape that bulges between each point and the next, as froth does. The points go
// clockwise.
pub fn scallops(points: [Point]) -> Text {
  var from = points.last() else return ""
  var path = "M{from.svg()}"
  for to in points {
    bulge = from.toward(to, 0.5) + (to - from).sideways() * (0.6 * (to - from).length())
    path.add("Q{bulge.svg()} {to.svg()}")
    from = to
  }

  path + "Z"
}

// One stroke of a gouge, which is pointed at both ends. `bow` bends it to one side.
pub fn gouge(from: Point, to: Point, width: F64, bow: F64 = 0.0) -> Text {
  (middle, side) = (from.toward(to, 0.5), (to - from).sideways())
  (out, back) = (middle + side * (bow + width), middle + side * (bow - width))
  "M{from.svg()}Q{out.svg()} {to.svg()}Q{back.svg()} {from.svg()}Z"
}

// A band that follows `spine`, and reaches `half_width(i)` to each side of its point i.
pub fn ribbon(spine: [Point], half_width: fn(Int) -> F64) -> Text {
  var left = List<Point>(), right = List<Point>()
  for i, point in spine {
    side = (spine[min(i + 1, spine.size - 1)] - spine[max(i - 1, 0)]).sideways() * half_width(i)
    left.push(point + side)
    right.push(point - side)
  }

  outline(left + right.reversed())
}

// Points round an oval, each of which is pushed out by the factor `swell(angle)`.
pub fn oval(middle: Point, radius: Point, count: Size, swell: fn(F64) -> F64) -> List<Point> {
  List.filled_by(count, i => {
    angle = 2.0 * pi * F64(i) / F64(count)
    middle + Point(radius.x * angle.cos(), radius.y * angle.sin()) * swell(angle)
  })
}

// A star or a sunburst round the origin.
pub fn burst(rays: Size, inner: F64, outer: F64) -> Text {
  corners = List.filled_by(2 * rays, i => {
    Point.heading(pi * F64(i) / F64(rays)) * (if i % 2 == 0 { outer } else { inner })
  })

  line(corners) + "Z"
}

// A number from -1 to 1 that looks random, and is always the same for the same `n`.
pub fn wobble(n: Int) -> F64 {
  (F64(n.floor_mod(9973)).sin() * 43758.5453).floor_mod(1.0) * 2.0 - 1.0
}

// Drawings are made at the origin, facing right. This transform stands one in its place.
pub fn placed(at: Point, facing: F64 = 1.0, size: F64 = 1.0) -> Text {
  "translate({at.svg()}) scale({facing * size} {size})"
}

expect gouge(Point(1.0, 5.0), Point(9.0, 5.0), 2.0) == "M1 5Q5 3 9 5Q5 7 1 5Z"
