// What goes wrong in the lane. pressing.stet finds each figure by its pot and its class.
import ../rules/cast
import ../rules/chain { Pot }
import ../rules/clock { Time }
import ../rules/cues { Cue }
import ../rules/morning { Morning }
import ../scene/carve { placed }
import ../scene/layout { Crossing, Yard }
import ../scene/point { Point }
import ../scene/routes
import ../scene/timing { cycle, progress }
import ./animals { Puppet }
import ./loads { Piece }
import ./looks
import ./marks { Bang, Exclamation, Snore, Speech, Stars }
import ./people { Person }
import ./pose

// Everyone who has a part in distracting this pot's family.
pub view Commotion(day: Morning, pot: Pot, yard: Yard, time: Time) {
  cue = day.cue(pot, time)

  <g class="commotion" data-pot={pot}>
    if day.mishap(pot) is some(mishap) {
      crossing = layout.crossing(day, mishap.cause, pot)
      <Bystander bystander={mishap.bystander} crossing={crossing} cue={cue}/>
      <Load bystander={mishap.bystander} crossing={crossing} yard={yard} cue={cue}/>
      <Animal animal={mishap.animal} crossing={crossing} cue={cue}/>
    } else {
      <Astrologer yard={yard} cue={cue}/>
    }
  </g>
}

view Animal(animal: cast.Animal, crossing: Crossing, cue: Cue) {
  at = routes.animal(crossing, cue)
  overhead = at + Point(-22.0 * crossing.onward, -46.0)

  <g
    class="animal"
    data-animal={animal}
    data-state={cues.animal(cue)}
    transform={placed(at, facing: -crossing.onward, size: 1.1)}
  >
    <Puppet animal={animal} cue={cue}/>
  </g>
  if cues.animal(cue) == :asleep { <Snore at={overhead} time={cue}/> }
  if cues.animal(cue) == :alert { <Exclamation at={overhead - Point(0.0, 14.0)}/> }
}

view Bystander(bystander: cast.Bystander, crossing: Crossing, cue: Cue) {
  at = routes.bystander(crossing, cue)

  <g class="bystander" data-bystander={bystander} data-state={cues.bystander(cue)}>
    if cues.trips <= cue < cues.laps {
      <Bang at={at - Point(0.0, 20.0)} age={progress(cue, cues.trips - 4, cues.laps)}/>
    }
    <Person
      at={at}
      facing={routes.bystander_facing(crossing, cue)}
      look={looks.of_bystander(bystander)}
      pose={pose.in_lane(loads.of(bystander).grip, cue)}
    />
    if cues.laps <= cue < cues.turns_back {
      <Stars at={at - Point(6.0 * crossing.onward, 74.0)} time={cue}/>
    }
  </g>
}

view Load(bystander: cast.Bystander, crossing: Crossing, yard: Yard, cue: Cue) {
  (load, state) = (loads.of(bystander), cues.load(cue))
  ground = if state == :carried {
    routes.bystander(crossing, cue)
  } else {
    routes.load(crossing, yard, cue)
  }

  is_flying = state is :loose | :crossing

  if is_flying {
    wake = List.filled_by(12, i => routes.load(crossing, yard, cue - 8 * i))
    <path class="line wake" d={carve.line(wake)}/>
  }
  <g
    class="load"
    data-state={state}
    transform={placed(ground, facing: routes.bystander_facing(crossing, cue))}
  >
    if bystander == :schoolboy and state == :carried {
      <path class="line in-straw fine" d="M15-56 22-80"/>
    }
    for piece in 0..load.pieces {
      at = load.offset(piece, cue)
      if bystander == :uncle and is_flying { <Bang at={at} age={cycle(cue + 13 * piece, 38)}/> }
      <g transform="translate({at.svg()}) rotate({load.tilt(piece, cue).round()})">
        <Piece bystander={bystander} piece={piece}/>
      </g>
    }
  </g>
}

// The first mishap is his, and all he wanted was to help.
view Astrologer(yard: Yard, cue: Cue) {
  (at, state) = (routes.astrologer(yard, cue), cues.astrologer(cue))

  <Person at={at} facing={yard.facing} look={looks.astrologer} pose={pose.of_astrologer(cue)}/>
  if state == :startled { <Exclamation at={at - Point(0.0, 108.0)}/> }
  if state is :warning | :sheepish {
    <Speech
      at={at - Point(0.0, 134.0)}
      facing={yard.facing}
      words={if state == :warning { "Don’t look away!" } else { "… Ah." }}
    />
  }
}
