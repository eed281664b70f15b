// The words beside the print.
import browser
import icons { Icon }
import ./player
import ./rules/chain { Pot }
import ./rules/plots
import ./rules/story
import ./sleuthing
import ./tracing

pub view Narration() {
  if sleuthing.open is some(open) {
    if not open.solved.is_empty() {
      <section class="narration solved">
        <Sentences pots={open.solved} is_numbered={false}/>
      </section>
    }
  } else if tracing.pots.first() is some(pot) {
    <TraceWords key={pot} pot={pot}/>
  } else {
    <Commentary/>
  }
}

view TraceWords(pot: Pot) {
  <section class="narration">
    <header>
      <h2>"Why the {story.family_name(player.day, pot)} miss it"</h2>
      if tracing.pinned is not none {
        <button class="plain" aria-label="Stop tracing" on.click={tracing.clear()}>
          <Icon name={icons.x}/>
        </button>
      }
    </header>
    <Sentences pots={tracing.pots} is_numbered/>
  </section>
}

view Sentences(pots: [Pot], is_numbered: Bool) {
  var has_more = false

  // An end that has been scrolled off the top of the window counts as seen.
  fn watch_end(end: HTMLElement) {
    observer = IntersectionObserver(changes => {
      for change in changes { @has_more = not change.is_intersecting }
    }, root_margin: "100000px 0px 0px 0px")

    observer.observe(end)
  }

  // The sign is inside what scrolls, so that a swipe or the wheel works from it too. It's only for
  // a pointer, since Tab and a screen reader bring each line into sight anyway.
  <div class="sentences">
    <ol reversed>
      for i, link in pots key link {
        <li>
          if is_numbered { <span class="step">{pots.size - i}</span> }
          <Sentence pot={link}/>
          if i == pots.size - 1 {
            <span class="trace-end" on.mount={watch_end(element)}></span>
          }
        </li>
      }
    </ol>
    if @has_more {
      <p class="more" role="presentation" aria-hidden="true" on.click={show_more()}>
        <Icon name={icons.arrow_down}/>"More of the trace below"
      </p>
    }
  </div>
}

// The sign and one row of words are about this tall, so scrolling by that much less skips nothing.
const kept_in_sight = 48.0

// Beside the print, a trace scrolls by itself. Elsewhere it runs out of the window.
fn show_more() {
  trace = document.query_selector(".sentences") else panic("the sign is part of a trace")
  (box, fold) = (trace.get_bounding_client_rect(), F64(window.inner_height))
  if box.bottom > fold {
    window.scroll_by(top: min(fold - kept_in_sight, box.bottom - fold + kept_in_sight))
  } else {
    trace.scroll_by(top: box.height - kept_in_sight)
  }
}

view Commentary() {
  live pot = story.current_pot(player.day, player.time)

  <section class="narration">
    <h2>"{story.pots_spilled(player.day, player.time)} of {plots.count} pots boiled over"</h2>
    if story.is_over(player.day, player.time) {
      <p class="sentence">
        "The luck counts whether you see it or not, so it’s milk rice all round. "
        <i>"Subha aluth avuruddak! Puthandu vazhthukkal!"</i>
      </p>
    } else {
      <Sentence pot={@pot}/>
    }
    <p class="advice">
      "Point at a pot to trace the mishaps that led to it. Press it to keep the trail while you scrub."
    </p>
  </section>
}

// Each clause is inked in when it happens, and a press on it goes to that moment.
view Sentence(pot: Pot) {
  live clauses = story.sentence(player.day, pot)

  <p class="sentence">
    for i, clause in @clauses key i {
      <button
        class="plain clause"
        class.inked={player.time >= clause.begins}
        on.click={player.stop_at(clause.best_seen())}
      >
        {clause.words}
      </button>
    }
  </p>
}
