// A traced chain is a yellow thread, and the rest of the village is veiled in a wash of ink.
import ../rules/chain { Pot }
import ../rules/cues
import ../rules/morning { Morning }
import ../scene/carve { placed }
import ../scene/flood
import ../scene/layout { Yard, height, width }
import ../scene/point { Point }
import ../scene/routes

// The way that trouble comes to a pot: along the milk, through the upset and after the load.
fn course(day: Morning, pot: Pot) -> List<Point> {
  yard = layout.yard(day, pot)
  cause = day.chain.cause(pot) else return round_family(routes.astrologer(yard, cues.spills), yard)
  crossing = layout.crossing(day, cause, pot)
  lure = flood.lure(day, cause, pot)
  milk = List.filled_by(15, i => lure.at(F64(i) / 14.0))
  flight = List.filled_by(
    11,
    i => routes.load(crossing, yard, cues.trips + (cues.turns - cues.trips) * i / 11),
  )
  milk + flight + round_family(routes.load(crossing, yard, cues.turns), yard)
}

// From the distraction, the thread carries on round the far side of the family to the pot.
fn round_family(from: Point, yard: Yard) -> List<Point> {
  (first, second) = if from.y > yard.middle.y {
    (yard.at(-240.0, -150.0), yard.at(20.0, -200.0))
  } else {
    (yard.at(-220.0, 120.0), yard.at(-30.0, 130.0))
  }

  to = yard.hearth() - Point(0.0, 20.0)
  List.filled_by(21, i => {
    share = F64(i) / 20.0
    from.curving(first, second, share).toward(first.curving(second, to, share), share)
  })
}

pub view Thread(day: Morning, pots: [Pot]) {
  for pot in pots {
    points = course(day, pot)
    <path class="line thread-edge" d={carve.line(points)}/>
    <path class="line thread" d={carve.line(points)}/>
    for i in 9..points.size - 1 by 10 {
      way = points[i + 1] - points[i - 1]
      <path
        class="yellow"
        transform="translate({points[i].svg()}) rotate({way.y.atan2(way.x).to_degrees().round()})"
        d="M13 0-10-12-5 0-10 12Z"
      />
    }
  }
}

pub view Veil(day: Morning, pots: [Pot]) {
  <mask id="traced">
    <rect fill="white" width={width} height={height}/>
    for pot in pots {
      middle = layout.yard(day, pot).at(0.0, -18.0)
      <ellipse fill="black" cx={middle.x} cy={middle.y} rx="236" ry="138"/>
      <path fill="none" stroke="black" stroke-width="150" d={carve.line(course(day, pot))}/>
    }
  </mask>
  <rect class="veil" mask="url(#traced)" width={width} height={height}/>
  for i, pot in pots key pot {
    <g class="medal" data-pot={pot} transform={placed(layout.yard(day, pot).at(84.0, 22.0))}>
      <circle class="yellow bold" r="21"/>
      <text y="9">{pots.size - i}</text>
    </g>
  }
}
