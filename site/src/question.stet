// What an inquiry says, and the buttons that begin and end one.
import icons { Icon }
import ./player
import ./sleuthing

pub view Invitation() {
  if sleuthing.open is none {
    <button class="invitation" on.click={sleuthing.begin()}>
      <Icon name={icons.search}/>"Who started it?"
    </button>
  }
}

// The status is there even when it's empty, or a screen reader would miss its first words.
pub view Question() {
  // A small window hasn't the room for both the picture and these words.
  task keep_in_sight {
    restart on sleuthing.picks_made

    if sleuthing.picks_made > 0 { Window.scroll_into_view("inquiry-words") }
  }

  <section
    class="inquiry"
    class.speaking={sleuthing.open is not none or sleuthing.concluded is not none}
  >
    if sleuthing.open is not none {
      <header>
        <h2>"Inquiry"</h2>
        <button class="plain" on.click={sleuthing.close()}>"Give up"</button>
      </header>
    }
    <div id="inquiry-words" role="status" aria-atomic="false">
      if sleuthing.open is some(open) { <p class="question">{open.words(player.day)}</p> }

      // The key has a reply told again when the same pick is made twice.
      if sleuthing.reply is some(reply) { <p class="reply" key={sleuthing.picks_made}>{reply}</p> }
      if sleuthing.concluded is some(ended) {
        <p class="conclusion">{ended.words(player.day)}</p>
        <p>{ended.tally()}</p>
      }
    </div>
    if sleuthing.open is not none and sleuthing.reply is none {
      <p class="advice">"Scrub back to find the cause, and press it on the print."</p>
    }
  </section>
}
