// The village's reservoir runs along the foot of the print.
import ../rules/clock { Time }
import ../scene/carve { gouge, placed, wobble }
import ../scene/layout { height, width }
import ../scene/point { Point }

pub view Tank() {
  <path class="blue bold" d={water}/>
  <path class="sky unlined" d={ripples}/>
  for i in 0..21 {
    <Lotus
      at={Point(90.0 * F64(i) + 26.0 * wobble(i), height - 14.0 + 5.0 * wobble(i + 40))}
      is_open={i % 3 != 1}
    />
  }
}

const water = carve.ribbon(
  List.filled_by(34, i => Point(60.0 * F64(i - 1), height)),
  i => 50.0 - 9.0 * (F64(i) / 3.17 + 0.8).sin(),
)

const ripples = List
  .filled_by(80, i => {
    from = Point(width * F64(i) / 80.0, height - 22.0 + 15.0 * wobble(i + 5))
    gouge(from, from + Point(44.0, 0.0), 1.6, bow: -5.0)
  })
  .join("")

pub view Ducks(time: Time) {
  for i in 0..4 {
    <Duck
      at={Point(420.0 + F64(time) / 5.0 - 34.0 * F64(i), height - 30.0)}
      size={if i == 0 { 1.0 } else { 0.6 }}
    />
  }
}

view Duck(at: Point, size: F64) {
  <g transform={placed(at, size: size)}>
    <path class="orange fine" d="M13-20l10 3-10 3Z"/>
    <path class="yellow" d="M-19-13Q-6-8 4-11C-2-28 20-28 14-12Q19 0 8 1H-8Q-17-1-19-13Z"/>
    <path class="line" d="M10-19h.5M-9-6Q-2-1 5-6"/>
  </g>
}

view Lotus(at: Point, is_open: Bool) {
  <g transform={placed(at)}>
    <path class="lime" d="M0 0 21-3C14-11-24-10-24 0S18 10 23 2Z"/>
    if is_open {
      <path class="pink fine" d="M-4-2Q-19-3-21-15Q-9-14-4-2Q1-14 13-15Q11-3-4-2Z"/>
      <path class="pink fine" d="M-4-2Q-16-13-4-25Q8-13-4-2Z"/>
    }
  </g>
}
