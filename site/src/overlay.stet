// A clear sheet over the print, for whatever can be pointed at and whatever that brings up.
import ./art/marks { Speech }
import ./art/thread { Veil }
import ./player
import ./pressing { Subject }
import ./print { Layer }
import ./rules/chain { Pot }
import ./rules/hunt { Verdict }
import ./rules/inquiry { Figure }
import ./rules/plots
import ./rules/story
import ./scene/area { Area }
import ./scene/layout
import ./scene/point { Point }
import ./scene/targets
import ./search { Guess }
import ./sleuthing
import ./tab_stops
import ./tracing

pub view Overlay() {
  <Layer class="overlay" role="presentation" on.click={pressing.click(event)}>
    if not tracing.pots.is_empty() { <Veil day={player.day} pots={tracing.pots}/> }
    if search.guess is some(guess) { <Reply guess={guess}/> }

    // The girls' rooms lie on top, so that a near miss of one is never a wrong pick.
    if sleuthing.open is some(open) {
      <Suspects figures={open.suspects(player.day)}/>
    }
    for pot in 0..plots.count {
      if sleuthing.open is none { <PotTarget pot={pot}/> }
      <GirlTarget pot={pot}/>
    }
  </Layer>
}

view Suspects(figures: [Figure]) {
  live rooms = figures.map(figure => targets.of_figure(player.day, figure, player.time))

  for i, figure in figures key figure {
    name = inquiry.name(player.day, figure)
    <Target
      aria-label="{name[..1].upper_ascii()}{name[1..]}"
      subject={:suspect(figure)}
      area={targets.share_of(@rooms[i], @rooms)}
      is_tab_stop={tab_stops.allows(@rooms[i])}
    />
  }
}

view PotTarget(pot: Pot) {
  area = targets.of_pot(layout.yard(player.day, pot))

  <Target
    aria-label="The {story.family_name(player.day, pot)}’ pot"
    aria-pressed={tracing.pinned == pot}
    subject={:pot(pot)}
    area={area}
    is_tab_stop={tab_stops.allows(area)}
    on.pointerenter={if not event.touch { tracing.point_at(pot) }}
    on.pointerleave={tracing.point_at(none)}
  />
}

view GirlTarget(pot: Pot) {
  (area, family) = (targets.of_girl(layout.yard(player.day, pot)), player.day.household(pot).family)

  <Target
    aria-label="{family.girl} {family.surname}"
    subject={:girl(pot)}
    area={area}
    is_tab_stop={tab_stops.allows(area)}
  />
}

table reply(verdict: Verdict) -> Str {
  :too_soon    => "It’s not ready yet!"
  :looked_away => "Ooh, what’s that?"
  :found       => "I saw it! I saw it!"
  :too_late    => "Happy New Year!"
}

view Reply(guess: Guess) {
  yard = layout.yard(player.day, guess.pot)

  <Speech at={yard.girl() - Point(0.0, 112.0)} facing={yard.facing} words={reply(guess.verdict)}/>
}

// The room round a drawing, which takes the keys and stands for it in a near miss. SVG has no
// buttons. Enter's default is prevented, or it would also press whatever gets the focus.
view Target(subject: Subject, area: Area, is_tab_stop: Bool, ...rect) {
  <rect
    class="target"
    role="button"
    data-subject={subject.key()}
    x={area.top_left.x}
    y={area.top_left.y}
    width={area.size().x}
    height={area.size().y}
    tabindex={if is_tab_stop { 0 } else { -1 }}
    on.keydown.enter.prevent={pressing.press(subject)}
    on.keydown.space.prevent={pressing.press(subject)}
    ...
  />
}
