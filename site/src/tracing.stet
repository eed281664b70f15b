// Pointing at a pot traces the chain that led to it, and a press keeps it traced.
import ./player
import ./rules/chain { Pot }

var pointed: Pot? = none
pub var pinned: Pot? = none

// The pots of the chain that's showing, from the last back to the first.
pub live pots: List<Pot> = traced(if @pointed is none { @pinned } else { @pointed })

fn traced(chosen: Pot?) -> List<Pot> {
  pot = chosen else return []
  player.day.chain.trace(pot)
}

pub fn point_at(pot: Pot?) { @pointed = pot }

pub fn toggle_pin(pot: Pot) {
  if @pinned == pot { clear() } else { keep(pot) }
}

pub fn keep(pot: Pot) {
  @pointed = none
  @pinned = pot
}

pub fn clear() {
  @pointed = none
  @pinned = none
}

task begin_untraced {
  restart on player.seed

  clear()
}
