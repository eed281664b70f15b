// A clear sheet over the print, for whatever can be pointed at and whatever that brings up.
import ./art/marks { Speech }
import ./art/thread { Veil }
import ./player
import ./print { Layer }
import ./rules/chain { Pot }
import ./rules/hunt { Verdict }
import ./rules/plots
import ./rules/story
import ./scene/area { Area }
import ./scene/layout
import ./scene/point { Point }
import ./scene/targets
import ./search { Guess }
import ./sleuthing
import ./tracing

// Tab only stops on a target that's wholly in each of `tab_bounds`.
pub view Overlay(tab_bounds: [Area]) {
  <Layer class="overlay">
    if not tracing.pots.is_empty() { <Veil day={player.day} pots={tracing.pots}/> }
    if search.guess is some(guess) { <Reply guess={guess}/> }
    for pot in 0..plots.count {
      if sleuthing.open is none { <PotTarget pot={pot} tab_bounds={tab_bounds}/> }
      <GirlTarget pot={pot} tab_bounds={tab_bounds}/>
    }
  </Layer>
}

view PotTarget(pot: Pot, tab_bounds: [Area]) {
  <Target
    aria-label="The {story.family_name(player.day, pot)}’ pot"
    aria-pressed={tracing.pinned == pot}
    area={targets.of_pot(layout.yard(player.day, pot))}
    tab_bounds={tab_bounds}
    on.pointerenter={if not event.touch { tracing.point_at(pot) }}
    on.pointerleave={tracing.point_at(none)}
    on.press={tracing.toggle_pin(pot)}
  />
}

view GirlTarget(pot: Pot, tab_bounds: [Area]) {
  (yard, family) = (layout.yard(player.day, pot), player.day.household(pot).family)

  <Target
    aria-label="{family.girl} {family.surname}"
    area={targets.of_girl(yard)}
    tab_bounds={tab_bounds}
    on.press={search.pick(pot)}
  />
}

table reply(verdict: Verdict) -> Str {
  :too_soon    => "It’s not ready yet!"
  :looked_away => "Ooh, what’s that?"
  :found       => "I saw it! I saw it!"
  :too_late    => "Happy New Year!"
}

view Reply(guess: Guess) {
  yard = layout.yard(player.day, guess.pot)

  <Speech at={yard.girl() - Point(0.0, 112.0)} facing={yard.facing} words={reply(guess.verdict)}/>
}

// SVG has no buttons. Enter's default is prevented, or it would also press whatever gets the focus.
view Target(area: Area, tab_bounds: [Area], on.press, ...rect) {
  <rect
    class="target"
    role="button"
    x={area.top_left.x}
    y={area.top_left.y}
    width={area.size().x}
    height={area.size().y}
    tabindex={if tab_bounds.all(bounds => bounds.holds(area)) { 0 } else { -1 }}
    on.click={on.press()}
    on.keydown.enter.prevent={on.press()}
    on.keydown.space.prevent={on.press()}
    ...
  />
}
