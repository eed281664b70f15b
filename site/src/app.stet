import icons { Icon }
import widgets/shortcuts { Command }
import widgets/tooltips
import ./foothold { Foothold }
import ./narration { Narration }
import ./player
import ./prize { Notice, Prize }
import ./question { Invitation, Question }
import ./search
import ./sheet { Sheet }
import ./sleuthing
import ./tab_stops
import ./timeline { Timeline }
import ./tracing

type Shortcut = step_back | toggle | step_on | untrace

const commands: List<Command<Shortcut>> = [
  Command { id: :step_back, label: "Previous event", keys: "j" },
  Command { id: :toggle, label: "Play or pause", keys: "k" },
  Command { id: :step_on, label: "Next event", keys: "l" },
  Command { id: :untrace, label: "Stop tracing", keys: "escape" },
]

fn run(shortcut: Shortcut) {
  match shortcut {
    :step_back => player.step_back()
    :toggle => player.toggle()
    :step_on => player.step_on()
    :untrace => tracing.clear()
  }
}

view Page() {
  var keys = shortcuts.Listener()

  <main
    class.inquired={sleuthing.has_inquired}
    on.keydown={
      if event.key == "Tab" { tab_stops.measure() }
      if @keys.press(event, commands) is some(shortcut) { run(shortcut) }
    }
  >
    <div class="stage">
      <header>
        <h1>
          if search.is_found { <span class="seal">"Almost "</span> }
          "Everyone Missed the " <em>"Milk"</em>
        </h1>
        <p>
          "It’s New Year morning in a Sri Lankan village, and twelve families are watching for the "
          "milk to boil over for luck. " <b>"Drag the froth"</b> " to see how that goes."
        </p>
      </header>
      <Sheet/>
      <Timeline/>
    </div>
    <aside><Question/><Narration/><Invitation/><Notice/></aside>
    <footer>
      <span class="edition">"Morning no. {player.seed}"</span>
      <button on.click={player.shuffle()}><Icon name={icons.shuffle}/>"Another morning"</button>
    </footer>
    if search.is_prize_open { <Prize/> }
    <Foothold/>
    <tooltips.Tooltips/>
  </main>
}
