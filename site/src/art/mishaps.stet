// What goes wrong in the lane.
import ../rules/cast { Animal }
import ../rules/chain { Pot }
import ../rules/clock { Time }
import ../rules/cues { Cue }
import ../rules/morning { Morning }
import ../scene/carve { placed }
import ../scene/layout { Crossing }
import ../scene/point { Point }
import ../scene/routes
import ./animals { Beast }
import ./marks { Exclamation, Snore }

// Everyone who has a part in distracting this pot's family.
pub view Commotion(day: Morning, pot: Pot, time: Time) {
  cue = day.cue(pot, time)

  <g class="commotion" data-pot={pot}>
    if day.mishap(pot) is some(mishap) {
      crossing = layout.crossing(day, mishap.cause, pot)
      <Culprit animal={mishap.animal} crossing={crossing} cue={cue}/>
    }
  </g>
}

view Culprit(animal: Animal, crossing: Crossing, cue: Cue) {
  at = routes.animal(crossing, cue)
  overhead = at + Point(-22.0 * crossing.onward, -46.0)

  <g
    class="animal"
    data-animal={animal}
    data-state={cues.animal(cue)}
    transform={placed(at, facing: -crossing.onward, size: 1.1)}
  >
    <Beast animal={animal} cue={cue}/>
  </g>
  if cues.animal(cue) == :asleep { <Snore at={overhead} time={cue}/> }
  if cues.animal(cue) == :alert { <Exclamation at={overhead - Point(0.0, 14.0)}/> }
}
