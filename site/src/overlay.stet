// A clear sheet over the print, for whatever can be pointed at and whatever that brings up.
import ./art/marks { Speech }
import ./art/thread { Veil }
import ./player
import ./print { Layer }
import ./rules/chain { Pot }
import ./rules/hunt { Verdict }
import ./rules/plots
import ./rules/story
import ./scene/carve { placed }
import ./scene/layout
import ./scene/point { Point }
import ./search { Guess }
import ./tracing

pub view Overlay() {
  <Layer class="overlay">
    if not tracing.pots.is_empty() { <Veil day={player.day} pots={tracing.pots}/> }
    if search.guess is some(guess) { <Reply guess={guess}/> }
    for pot in 0..plots.count {
      <PotTarget pot={pot}/>
      <GirlTarget pot={pot}/>
    }
  </Layer>
}

view PotTarget(pot: Pot) {
  yard = layout.yard(player.day, pot)

  <Target
    aria-label="The {story.family_name(player.day, pot)}’ pot"
    aria-pressed={tracing.pinned == pot}
    transform={placed(yard.hearth(), facing: yard.facing)}
    d="M-34-96H52V22H-34Z"
    on.pointerenter={if not event.touch { tracing.point_at(pot) }}
    on.pointerleave={tracing.point_at(none)}
    on.press={tracing.toggle_pin(pot)}
  />
}

view GirlTarget(pot: Pot) {
  (yard, family) = (layout.yard(player.day, pot), player.day.household(pot).family)

  <Target
    aria-label="{family.girl} {family.surname}"
    transform={placed(yard.girl(), facing: yard.facing)}
    d="M-30-84H30V10H-30Z"
    on.press={search.pick(pot)}
  />
}

table reply(verdict: Verdict) -> Str {
  :too_soon    => "It’s not ready yet!"
  :looked_away => "Ooh, what’s that?"
  :found       => "I saw it! I saw it!"
  :too_late    => "Happy New Year!"
}

view Reply(guess: Guess) {
  yard = layout.yard(player.day, guess.pot)

  <Speech at={yard.girl() - Point(0.0, 112.0)} facing={yard.facing} words={reply(guess.verdict)}/>
}

// SVG has no buttons. Enter's default is prevented, or it would also press whatever gets the focus.
view Target(on.press, ...path) {
  <path
    class="target"
    role="button"
    tabindex="0"
    on.click={on.press()}
    on.keydown.enter.prevent={on.press()}
    on.keydown.space.prevent={on.press()}
    ...
  />
}
