// The flat blocks of ink that the milk will spread through.
import ../rules/plots
import ../scene/carve { gouge, wobble }
import ../scene/layout { Yard, height, horizon, width }
import ../scene/point { Point }

pub view Ground(yards: [Yard]) {
  <g class="unlined">
    <rect class="indigo" y={horizon} width={width} height={height - horizon}/>
    <path class="blue faint" d={wood_grain()}/>
    <path class="green" d={grass()}/>
  </g>
  for i, yard in yards key i {
    <path class="blue fine" d={fence(yard)}/>
    <g class="red"><OffRegister d={swept_earth(yard)}/></g>
    <path class="rust unlined" d={broom_marks(yard)}/>
  }
  for lane in 0..plots.rows {
    <g class="rust"><OffRegister d={roadway(lane)}/></g>
    <path class="red unlined" d={ruts(lane)}/>
  }
}

// Blocks that are printed by hand never quite line up, so the one below peeps out along one edge.
view OffRegister(d: Str) {
  <path class="ochre unlined" d={d}/>
  <path class="unlined" transform="translate(2 3.5)" d={d}/>
  <path class="line bold" d={d}/>
}

// The block's edge is chipped, and milk that reaches it runs straight out into the margin.
pub view Margin() {
  <path
    class="milk unlined"
    fill-rule="evenodd"
    d="M-9-9H{width + 9.0}V{height + 9.0}H-9Z{chipped_edge()}"
  />
}

fn chipped_edge() -> Text {
  corners = [
    Point(4.0, 4.0),
    Point(width - 4.0, 4.0),
    Point(width - 4.0, height - 4.0),
    Point(4.0, height - 4.0),
  ]
  edge = List.filled_by(400, i => {
    side = i / 100
    chip = Point(wobble(i).powi(3), wobble(i + 400).powi(3)) * 3.2
    corners[side].toward(corners[(side + 1) % 4], F64(i % 100) / 100.0) + chip
  })

  carve.outline(edge)
}

// A fence of sticks runs along the back of each yard.
fn fence(yard: Yard) -> Text {
  var path = gouge(yard.at(-140.0, -102.0), yard.at(110.0, -102.0), 4.0)
  for stick in -9..=7 {
    x = 14.0 * F64(stick)
    path.add(
      gouge(
        yard.at(x, -70.0),
        yard.at(x + 5.0 * wobble(stick), -120.0 + 5.0 * wobble(stick + 20)),
        5.0,
      )
    )
  }

  path
}

// The plank shows through the ink in long wavering lines.
fn wood_grain() -> Text {
  var path = ""
  for i in 0..520 {
    x = width * (0.45 + 0.55 * wobble(i))
    y = horizon + 12.0 + (height - horizon) * F64(i) / 520.0
    length = 170.0 + 90.0 * wobble(i + 600)
    path.add(
      gouge(
        Point(x, y),
        Point(x + length, y + 7.0 * (x / 190.0).cos()),
        1.7,
        bow: 7.0 * wobble(i + 1200),
      )
    )
  }

  path
}

fn grass() -> Text {
  var path = ""
  for i in 0..520 {
    root = Point(width * (0.5 + 0.5 * wobble(i + 2000)), horizon + 20.0 + F64(i) * 1.9)
    for blade in -1..=1 {
      tip = root + Point(8.0 * F64(blade), -15.0 + 4.0 * F64(blade.abs()))
      path.add(gouge(root, tip, 2.8, bow: 2.0 * F64(blade)))
    }
  }

  path
}

fn swept_earth(yard: Yard) -> Text {
  edge = carve.oval(yard.at(0.0, 2.0), Point(204.0, 88.0), 28, angle => {
    1.04 - 0.06 * (4.0 * angle).cos() + 0.035 * (5.0 * angle + yard.middle.y).sin()
  })

  carve.outline(edge)
}

// A village yard is swept each morning, in a herringbone.
fn broom_marks(yard: Yard) -> Text {
  var path = ""
  for row in -4..=4 {
    reach = 17 - row * row / 3
    slant = if row % 2 == 0 { 5.0 } else { -5.0 }
    for mark in -reach..=reach {
      middle = yard.at(11.0 * F64(mark), 2.0 + 16.5 * F64(row) + 1.5 * wobble(mark + 40 * row))
      path.add(gouge(middle - Point(slant, 7.0), middle + Point(slant, 7.0), 1.3))
    }
  }

  path
}

fn roadway(lane: Int) -> Text {
  spine = List.filled_by(66, i => layout.on_lane(lane, 30.0 * F64(i - 2)))
  carve.ribbon(spine, i => 31.0 + 3.0 * wobble(i + 100 * lane))
}

fn ruts(lane: Int) -> Text {
  var path = ""
  for i in 0..110 {
    x = 17.0 * F64(i) - 30.0
    across = Point(0.0, 22.0 * wobble(i + 300 * lane))
    end = x + 42.0 + 20.0 * wobble(i + 50)
    path.add(gouge(layout.on_lane(lane, x) + across, layout.on_lane(lane, end) + across, 2.4))
  }

  path
}
