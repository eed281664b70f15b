// The ring round a waking animal. It's of lotus petals, in an ink of its own. The ink shows on dark
// ground, and the key line on milk.
import ../rules/chain { Pot }
import ../rules/clock { Time }
import ../rules/cues
import ../rules/morning { Morning }
import ../scene/carve { placed }
import ../scene/layout
import ../scene/point { Point }
import ../scene/routes

const petals = carve.scallops(circle(18, 9.0))
const opening = carve.outline(circle(36, 23.0))

fn circle(count: Size, inset: F64) -> List<Point> {
  carve.oval(Point {}, Point(1.0, 1.0) * (routes.ring_radius - inset), count, _ => 1.0)
}

// This is printed before any of the figures, so that it can't hide one.
pub view Ring(day: Morning, pot: Pot, time: Time) {
  cue = day.cue(pot, time)

  if cues.has_ring(cue) and day.chain.cause(pot) is some(cause) {
    at = routes.ring(layout.crossing(day, cause, pot), cue)
    <path class="ring" transform={placed(at)} d={petals + opening}/>
  }
}
