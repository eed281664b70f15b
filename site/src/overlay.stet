// A clear sheet over the print, for whatever can be pointed at and whatever that brings up.
import ./art/thread { Veil }
import ./player
import ./rules/chain { Pot }
import ./rules/plots
import ./rules/story
import ./scene/carve { placed }
import ./scene/layout
import ./tracing

pub view Overlay() {
  <svg class="overlay woodcut" viewBox="0 0 {layout.width} {layout.height}">
    if not tracing.pots.is_empty() { <Veil day={player.day} pots={tracing.pots}/> }
    for pot in 0..plots.count { <PotTarget pot={pot}/> }
  </svg>
}

view PotTarget(pot: Pot) {
  yard = layout.yard(player.day, pot)

  <Target
    aria-label="The {story.family_name(player.day, pot)}’ pot"
    aria-pressed={tracing.pinned == pot}
    transform={placed(yard.hearth(), facing: yard.facing)}
    d="M-34-96H52V22H-34Z"
    on.pointerenter={if not event.touch { tracing.point_at(pot) }}
    on.pointerleave={tracing.point_at(none)}
    on.press={tracing.toggle_pin(pot)}
  />
}

view Target(on.press, ...path) {
  <path
    class="target"
    role="button"
    tabindex="0"
    on.click={on.press()}
    on.keydown.enter={on.press()}
    on.keydown.space.prevent={on.press()}
    ...
  />
}
