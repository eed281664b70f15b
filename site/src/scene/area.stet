// An upright rectangle of the print.
import ./point { Point }

pub data Area { top_left: Point, bottom_right: Point }

// The area between two opposite corners, whichever they are.
pub fn Area.new(a: Point, b: Point) -> Area {
  Area { top_left: least(a, b), bottom_right: most(a, b) }
}

pub fn Area.size(self) -> Point { @bottom_right - @top_left }
pub fn Area.middle(self) -> Point { @top_left.toward(@bottom_right, 0.5) }

pub fn Area.holds(self, other: Area) -> Bool { @joined(other) == self }

// The smallest area that holds both.
pub fn Area.joined(self, other: Area) -> Area {
  Area(least(@top_left, other.top_left), most(@bottom_right, other.bottom_right))
}

// Areas that only touch have no overlap.
pub fn Area.overlap(self, other: Area) -> Area? {
  (from, to) = (most(@top_left, other.top_left), least(@bottom_right, other.bottom_right))
  if from.x < to.x and from.y < to.y { Area(from, to) } else { none }
}

// Whatever both areas hold is held all the way from one to the other.
pub fn Area.toward(self, other: Area, share: F64) -> Area {
  Area(@top_left.toward(other.top_left, share), @bottom_right.toward(other.bottom_right, share))
}

// Which of the areas that hold a spot has its middle nearest to it, or the first if they tie.
pub fn nearest_holding(areas: [Area], spot: Point) -> Int? {
  List
    .filled_by(areas.size, i => i)
    .filter(i => areas[i].holds(Area(spot, spot)))
    .min_by(i => (areas[i].middle() - spot).length())
}

fn least(a: Point, b: Point) -> Point { Point(min(a.x, b.x), min(a.y, b.y)) }
fn most(a: Point, b: Point) -> Point { Point(max(a.x, b.x), max(a.y, b.y)) }

expect Area(Point(4.0, 1.0), Point(2.0, 3.0)).joined(Area(Point(3.0, 0.0), Point(7.0, 2.0)))
  == Area { top_left: Point(2.0, 0.0), bottom_right: Point(7.0, 3.0) }

test "a spot goes to the nearer of two areas that overlap, and to the first in a tie" {
  areas = [Area(Point(0.0, 0.0), Point(10.0, 8.0)), Area(Point(6.0, 0.0), Point(16.0, 8.0))]
  expect [-0.5, 0.0, 7.5, 8.0, 8.5, 16.0, 16.5].map(x => nearest_holding(areas, Point(x, 1.0)))
    == [none, 0, 0, 0, 1, 1, none]
  expect nearest_holding(areas, Point(5.0, each(-0.5, 8.5))) is none
}
