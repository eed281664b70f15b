// Each plant is drawn with its foot at the origin.
import ../scene/carve { gouge, placed, wobble }
import ../scene/point { Point }

// A coconut frond is a drooping rib, with a row of leaflets down each side.
fn frond(angle: F64) -> Text {
  rib = List.filled_by(11, i => {
    share = F64(i) / 10.0
    Point.heading(angle) * (60.0 * share) + Point(0.0, 20.0 * share * share)
  })

  var left = List<Point>(), right = List<Point>()
  for i in 1..rib.size {
    step = rib[i] - rib[i - 1]
    side = step.sideways() * (11.0 * (F64(i) / 3.4).sin())
    left.extend([rib[i] + side * 0.25, rib[i] + side + step * 1.4])
    right.extend([rib[i] - side * 0.25, rib[i] - side + step * 1.4])
  }

  carve.line([rib[0]] + left + right.reversed()) + "Z"
}

const far_fronds = [0.55, -0.5, -1.3, -2.2, -3.0].map(frond).join("")
const near_fronds = [-0.05, -0.9, -1.8, -2.6, -3.6].map(frond).join("")

pub view Palm(at: Point, facing: F64, size: F64 = 1.0) {
  <g transform={placed(at, facing: facing, size: size)}>
    <path class="tan" d="M-7 0Q-6-70 11-140h7Q4-70 7 0Q0 4-7 0Z"/>
    <path class="line ridges" d="M-2-4Q-3-70 13-138"/>
    <g transform="translate(14 -140)">
      <path class="green fine" d={far_fronds}/>
      <path class="lime fine" d={near_fronds}/>
      <circle class="orange" cx="-6" cy="8" r="5.5"/>
      <circle class="orange" cx="6" cy="8" r="5.5"/>
      <circle class="yellow" cy="13" r="5.5"/>
    </g>
  </g>
}

const banana_tips = [(-44.0, -36.0), (44.0, -40.0), (-32.0, -68.0), (32.0, -72.0), (-2.0, -86.0)]

pub view Banana(at: Point, facing: F64) {
  <g transform={placed(at, facing: facing)}>
    <path class="lime" d="M-5 0-3-34h6L5 0Z"/>
    for i, (x, y) in banana_tips key i {
      (stalk, tip) = (Point(0.0, -30.0), Point(x, y))
      <path class={if i < 2 { "green" } else { "lime" }} d={gouge(stalk, tip, 17.0, bow: x / 3.0)}/>
      <path class="black unlined" d={gouge(stalk, tip, 1.6, bow: x / 3.0)}/>
    }
    <path class="yellow fine" d="M4-30q11 0 12 9q-4 1-6-2q2 5-1 8q-6-5-5-15Z"/>
  </g>
}

// Leaves that fan out from the origin, in a sunflower's spiral.
fn leaves(count: Size, spread: Point, length: F64, salt: Int) -> Text {
  var path = ""
  for i in 0..count {
    way = Point.heading(2.4 * F64(i + salt))
    stem = Point(way.x * spread.x, way.y * spread.y) * (F64(i + 1) / F64(count)).sqrt()
    tip = stem + Point.heading(-1.57 + way.x + 0.4 * wobble(i)) * length
    path.add(gouge(stem, tip, 0.45 * length))
  }

  path
}

fn canopy(radius: Point) -> Text {
  carve.outline(carve.oval(Point {}, radius, 36, angle => 1.0 + 0.12 * (9.0 * angle).sin()))
}

// The erabadu, or coral tree, comes into scarlet flower for the New Year.
pub view Erabadu(at: Point, facing: F64) {
  <g transform={placed(at, facing: facing)}>
    <path class="brown" d="M-8 0Q-2-14-14-36l8-2L0-24 8-38l7 4Q3-16 8 0Z"/>
    <g transform="translate(0 -54)">
      <path class="green" d={canopy(Point(46.0, 29.0))}/>
      <g transform="translate(0 5)">
        <path class="lime unlined" d={leaves(34, Point(35.0, 20.0), 9.0, 0)}/>
        <path class="scarlet fine" d={leaves(12, Point(37.0, 23.0), 15.0, 5)}/>
      </g>
    </g>
  </g>
}

pub view Bush(at: Point, salt: Int) {
  <g transform={placed(at, size: 1.0 + 0.25 * wobble(salt))}>
    <path class="green" d={canopy(Point(24.0, 14.0))}/>
    <path
      class="unlined {if salt % 3 == 0 { "yellow" } else { "lime" }}"
      transform="translate(0 4)"
      d={leaves(13, Point(15.0, 7.0), 8.0, salt)}
    />
  </g>
}
