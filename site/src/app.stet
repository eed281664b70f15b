import icons { Icon }
import ./player
import ./print { Print }
import ./timeline { Timeline }

view Page() {
  <main>
    <header>
      <h1>"Everyone Missed the " <em>"Milk"</em></h1>
      <p>
        "It's New Year morning in a Sri Lankan village, and twelve families are watching for the "
        "milk to boil over for luck. " <b>"Drag the froth"</b> " to see how that goes."
      </p>
    </header>
    <div class="sheet">
      <div class="block"><Print day={player.day} time={player.time}/></div>
    </div>
    <Timeline/>
    <footer>
      <span class="edition">"Morning no. {player.seed}"</span>
      <button on.click={player.shuffle()}><Icon name={icons.shuffle}/>"Another morning"</button>
    </footer>
  </main>
}
