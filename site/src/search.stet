// How the search for the girl is going.
import ./player
import ./rules/chain { Pot }
import ./rules/hunt { Verdict }

pub data Guess { pot: Pot, verdict: Verdict }

pub var guess: Guess? = none
var seeds_solved = Set<Int>()
pub var hints_given = 0
pub var is_prize_open = false

pub live is_found = @seeds_solved.has(player.seed)

pub fn pick(pot: Pot) {
  player.pause()
  verdict = hunt.judge(player.day, pot, player.time)
  @guess = Guess { pot, verdict }
  if verdict == :found { @seeds_solved.add(player.seed) }
  @is_prize_open = @is_found and pot == player.day.witness
}

pub fn give_hint() { @hints_given += 1 }
pub fn show_prize(is_open: Bool) { @is_prize_open = is_open }

task begin_search {
  restart on player.seed

  @hints_given = 0
  @is_prize_open = false
}

// An answer is about one moment, and mustn't be there still when someone comes back to it.
task forget_guess {
  restart on player.time, player.seed

  @guess = none
}
