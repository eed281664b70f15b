// Spilt milk has no ink and no outline. It's where the block has been cut away.
import ../rules/clock { Time }
import ../rules/morning { Morning }
import ../scene/carve { gouge, wobble }
import ../scene/flood { Runnel, Stream }
import ../scene/layout { Yard }
import ../scene/point { Point }

pub view Milk(day: Morning, yards: [Yard], time: Time) {
  live runnels = flood.runnels(day)

  // Sizes are rounded, so that a shape is only cut again when the change would show.
  <g class="milk unlined">
    for i, runnel in @runnels key i {
      if time > runnel.leaves {
        <Trickle runnel={runnel} share={runnel.share_run(time).round_to(2)}/>
      }
      if flood.stream(runnel, @runnels, time) is some(wet) {
        <LaneFlood stream={Stream { ..wet, left: wet.left.round(), right: wet.right.round() }}/>
      }
    }
    for pot, yard in yards key pot {
      radius = (2.0 * flood.pool_radius(day.cue(pot, time))).round() / 2.0
      if radius > 0.0 { <Pool yard={yard} radius={radius} salt={pot}/> }
    }
  </g>
}

view Trickle(runnel: Runnel, share: F64) {
  spine = List.filled_by(19, i => runnel.at(share * F64(i) / 18.0))
  tip = runnel.at(share)

  <path
    class="runnel"
    d={carve.ribbon(spine, i => 6.0 + share * (0.5 * F64(18 - i) + 1.5 * wobble(i)))}
  />
  <circle cx={point.tenths(tip.x)} cy={point.tenths(tip.y)} r="8"/>
}

view Pool(yard: Yard, radius: F64, salt: Int) {
  middle = yard.hearth() - Point(0.22 * radius * yard.facing, 0.06 * radius)

  <path class="pool" d={carve.outline(shore(middle, radius, salt))}/>
  <path d={chips(shore(middle, radius + 13.0, salt), 3.4, salt)}/>
  <path d={chips(shore(middle, radius + 26.0, salt), 1.8, salt + 50)}/>
  <path class="sky" d={chips(shore(middle, radius * 0.84, salt), 1.5, salt + 20)}/>
  <path class="sky" d={chips(shore(middle, radius * 0.64, salt), 1.2, salt + 30)}/>
}

fn shore(middle: Point, radius: F64, salt: Int) -> List<Point> {
  twist = F64(salt) * 2.1
  carve.oval(middle, Point(radius, radius * 0.48), 60, angle => {
    1.0
      + 0.09 * (3.0 * angle + twist).sin()
      + 0.09 * (7.0 * angle - twist).sin()
      + 0.05 * (12.0 * angle + twist).sin()
  })
}

// Short cuts that follow a shore, with gaps between them.
fn chips(points: [Point], width: F64, salt: Int) -> Text {
  var path = ""
  for i in 2..points.size by 2 {
    if wobble(i + 61 * salt) < -0.3 { continue }
    (from, by, to) = (points[i - 2], points[i - 1], points[i])
    (off, side) = (by - from.toward(to, 0.5), (to - from).sideways())
    path.add(gouge(from, to, width, bow: 2.0 * (off.x * side.x + off.y * side.y)))
  }

  path
}

view LaneFlood(stream: Stream) {
  steps = 6 + ((stream.right - stream.left) / 14.0).to_int_clamped(0, 200)
  spine = List.filled_by(steps + 1, i => {
    layout.on_lane(stream.lane, stream.left + (stream.right - stream.left) * F64(i) / F64(steps))
  })

  <path class="stream" d={carve.ribbon(spine, i => half_width(stream, spine[i].x))}/>
  <path d={currents(stream, 1.25, 2.6) + currents(stream, -1.25, 2.6)}/>
  <path
    class="sky"
    d={currents(stream, 0.55, 1.4) + currents(stream, 0.0, 1.4) + currents(stream, -0.55, 1.4)}
  />
}

// A stream narrows to a tongue at each end.
fn half_width(stream: Stream, x: F64) -> F64 {
  from_end = max(min(x - stream.left, stream.right - x), 0.0)
  min(from_end / 130.0, 1.0).pow(0.42) * (31.0 + 4.5 * (x / 23.0).sin() + 3.0 * (x / 9.7).sin())
}

// Cuts that run with the stream, `across` of the way from its middle to its bank.
fn currents(stream: Stream, across: F64, width: F64) -> Text {
  var path = ""
  for i in 0..32 {
    x = 60.0 * F64(i) + 47.0 * across + 14.0 * wobble(i)
    end = x + 40.0
    if x < stream.left or end > stream.right { continue }
    from = layout.on_lane(stream.lane, x) + Point(0.0, across * half_width(stream, x))
    to = layout.on_lane(stream.lane, end) + Point(0.0, across * half_width(stream, end))
    path.add(gouge(from, to, width, bow: 5.0 * wobble(i + 7)))
  }

  path
}
