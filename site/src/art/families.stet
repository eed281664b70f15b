// A family gathered at its hearth. pressing.stet finds its pot and its girl by their classes.
import ../rules/cast { Member }
import ../rules/chain { Pot }
import ../rules/clock { Time }
import ../rules/cues
import ../rules/morning { Morning }
import ../scene/carve { placed }
import ../scene/layout { Yard }
import ../scene/point { Point }
import ../scene/timing { progress }
import ./hearth { Hearth }
import ./looks
import ./marks { Exclamation, Halo, Shower }
import ./people { Person }
import ./pose

const shower_time = 90

pub view Gathering(day: Morning, pot: Pot, yard: Yard, time: Time, has_halo: Bool) {
  live family = day.household(pot).family
  live members = standing(day, pot, yard)

  cue = day.cue(pot, time)

  <g class="gathering" data-family={@family}>
    <g class="hearth" transform={placed(yard.hearth(), size: 1.1)}>
      <Hearth cue={cue} seconds_steaming={day.seconds_steaming(pot, time)}/>
    </g>
    for i, (member, at) in @members key i {
      if member == :girl and has_halo { <Halo at={at + Point(3.0 * yard.facing, -60.0)}/> }
      <Person
        at={at}
        facing={yard.facing}
        look={looks.of_member(@family, member)}
        pose={pose.at_hearth(day.mood(pot, member, time), cue, i + pot)}
        is_girl={member == :girl}
      />
    }
    if cues.family(cue) == :distracted { <Exclamation at={yard.at(-98.0, -104.0)}/> }
    if cues.cheers <= cue < cues.cheers + shower_time {
      <Shower
        at={yard.at(-60.0, -70.0)}
        age={progress(cue, cues.cheers, cues.cheers + shower_time)}
      />
    }
  </g>
}

// The girl comes last, so that nobody is drawn in front of her.
fn standing(day: Morning, pot: Pot, yard: Yard) -> List<(Member, Point)> {
  var members = List<(Member, Point)>()
  for place, relative in day.household(pot).relatives {
    members.push((:relative(relative), yard.relative(place)))
  }

  members.push((:girl, yard.girl()))
  members
}
