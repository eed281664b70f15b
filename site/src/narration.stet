// The words beside the print.
import ./player
import ./rules/chain { Pot }
import ./rules/plots
import ./rules/story

pub view Narration() {
  live pot = story.current_pot(player.day, player.time)

  <section class="narration">
    <h2>"{story.pots_spilled(player.day, player.time)} of {plots.count} pots boiled over"</h2>
    if story.is_over(player.day, player.time) {
      <p class="sentence">
        "The luck counts whether you see it or not, so it’s milk rice all round. "
        <i>"Subha aluth avuruddak! Puthandu vazhthukkal!"</i>
      </p>
    } else {
      <Sentence pot={@pot}/>
    }
  </section>
}

// Each clause is inked in when it happens, and a press on it goes to that moment.
view Sentence(pot: Pot) {
  live clauses = story.sentence(player.day, pot)

  <p class="sentence">
    for i, clause in @clauses key i {
      <button
        class="plain clause"
        class.inked={player.time >= clause.begins}
        on.click={player.seek(clause.best_seen())}
      >
        {clause.words}
      </button>
    }
  </p>
}
