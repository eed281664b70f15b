// The notice that sets the puzzle, and the keepsake for solving it.
import widgets/dialog
import ./art/families { Gathering }
import ./art/loads { Piece }
import ./player
import ./rules/clock
import ./rules/cues
import ./rules/hunt
import ./scene/carve
import ./scene/layout { Yard }
import ./scene/point { Point }
import ./search { Guess }

live family = player.day.household(player.day.witness).family

// The froth is at its highest just before it spills.
const brimming = cues.spills - 4

pub view Notice() {
  live hints = hunt.hints(player.day)

  <section class="notice" tabindex="-1">
    if search.is_found {
      <h2>"You found her"</h2>
      <button class="plain" on.click={search.show_prize(true)}>"See her print"</button>
      <p>"{@family.girl} {@family.surname} never looked away."</p>
    } else {
      <h2>"One girl sees it"</h2>
      if search.hints_given < @hints.size {
        <button class="plain" on.click={search.give_hint()}>"Hint"</button>
      }
      <p role="status">
        if search.guess is some(guess) {
          <Answer guess={guess}/>
        } else {
          "Catch her watching the pot while her family’s backs are turned, then pick her out."
        }
        for i, hint in @hints if i < search.hints_given key i { <b class="hint">{hint}</b> }
      </p>
    }
  </section>
}

view Answer(guess: Guess) {
  girl = player.day.household(guess.pot).family.girl
  her_moment = player.day.chain.spills_at(guess.pot) + brimming

  if guess.verdict == :looked_away {
    "It isn’t {girl}, who has turned round with all the rest."
  } else {
    "It’s too {if guess.verdict == :too_soon { "soon" } else { "late" }} to tell about {girl}. "
    <button class="plain" on.click={player.stop_at(her_moment)}>"Go to her moment"</button>
  }
}

const glory = carve.burst(26, 44.0, 620.0)

pub view Prize() {
  // Giving the focus to its button would scroll a prize that's too tall for the window.
  task open_at_top { Window.scroll("prize", 0, 0) }

  moment = clock.nearest(player.day.chain.spills_at(player.day.witness) + brimming)
  yard = Yard { middle: Point {}, facing: 1.0 }
  halo = yard.girl() + Point(6.0, -58.0)

  <dialog.Dialog
    id="prize"
    class="prize"
    aria-label="You found her"
    on.close={search.show_prize(false)}
  >
    <svg
      class="woodcut"
      viewBox="-220 -146 320 222"
      role="img"
      aria-label="{@family.girl} watches the milk rise"
    >
      <rect class="indigo" x="-230" y="-150" width="340" height="240"/>
      <path class="blue unlined" transform={carve.placed(halo)} d={glory}/>
      <path class="red" d="M-230-2Q-60-34 110-2V90H-230Z"/>
      <Gathering day={player.day} pot={player.day.witness} yard={yard} time={moment} has_halo/>
      if player.day.mishap(player.day.witness) is some(mishap) {
        <g transform="translate(-180 -46) rotate(-18)">
          <Piece bystander={mishap.bystander} piece={0}/>
        </g>
      }
    </svg>
    <h2>"{@family.girl} saw it."</h2>
    <p>
      "At {clock.reading(moment)}, while every other {@family.surname} was looking the wrong way, "
      "she watched the milk climb right out of the pot. She’ll be telling them about it all year."
    </p>
    <footer>
      <button autofocus on.click={search.show_prize(false)}>"Back to the village"</button>
      <button on.click={player.shuffle()}>"Hunt in a new morning"</button>
    </footer>
  </dialog.Dialog>
}
