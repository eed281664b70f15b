// Which spill leads to which, and when each pot goes.
import random { Rng }
import ./plots { Plot, are_neighbors }

const first_spill = 330
const spill_gap = 400
const most_delay = 40

// The morning opens with this many pots, each of which is set off by the one before.
const opening_run = 3

// Pots are numbered in the order in which they boil over.
pub type Pot = Int where 0 <= it < plots.count

// A pot runs a little late, so that the morning doesn't tick like a metronome.
type Delay = Int where 0 <= it <= most_delay

// `cause` is the pot whose spill ends up distracting the family on this plot.
pub data Link { plot: Plot, cause: Pot?, delay: Delay = 0 }

pub type Chain { links: List<Link> }
  claim @links.size == plots.count and is_sound(@links)
  claim every pot in 1..opening_run { @links[pot].cause == pot - 1 }

// No plot has two pots, and every pot but the first is set off by an earlier one next door.
spec fn is_sound(links: [Link]) -> Bool {
  every pot, link in links { can_follow(links[..pot], link) }
}

spec fn can_follow(earlier: [Link], link: Link) -> Bool {
  (every other in earlier { other.plot != link.plot }) and match link.cause {
    some(cause) => cause < earlier.size and are_neighbors(earlier[cause].plot, link.plot)
    none => earlier.is_empty()
  }
}

pub fn Chain.new(edit rng: Rng) -> Chain {
  var links: List<Link> = [Link { plot: rng.below(plots.count), cause: none }]
  while links.size < plots.count {
    invariant links.size <= plots.count and is_sound(links)
    invariant every pot in 1..min(links.size, opening_run) { links[pot].cause == pot - 1 }

    next = pick_next(links, edit rng)
    links.push(Link { ..next, delay: rng.below(most_delay + 1) })
  }

  Chain { links }
}

// Trouble usually goes on from the latest spill, which makes long chains. Once the opening is over,
// an older spill starts a branch now and then, and at a dead end.
fn pick_next(links: [Link], edit rng: Rng) -> Link {
  require 0 < links.size < plots.count
  claim can_follow(links, result)
  claim if links.size < opening_run { result.cause == links.size - 1 }

  proof the_opening_has_no_dead_end(links)
  all = openings(links)
  onward = all.filter(link => link.cause == links.size - 1)
  may_branch = onward.is_empty() or (rng.chance(0.15) and links.size >= opening_run)
  choices = if may_branch { all } else { onward }
  choices[rng.below(choices.size)]
}

// Every way in which a spill so far could reach a neighbor whose pot has yet to go.
fn openings(links: [Link]) -> List<Link> {
  require 0 < links.size < plots.count
  claim every link in result { can_follow(links, link) }
  claim result.size > 0
  claim if any plot in 0..plots.count { leads_on(links, plot) } { goes_on(links, result) }

  proof trouble_can_always_spread(links)
  var found = List<Link>()
  for plot in 0..plots.count {
    if links.any(link => link.plot == plot) { continue }
    for cause, link in links {
      invariant if any seen in 0..plot { leads_on(links, seen) } { goes_on(links, found) }

      if are_neighbors(link.plot, plot) { found.push(Link { plot, cause }) }
    }
  }

  found
}

spec fn has_gone(links: [Link], plot: Int) -> Bool {
  any link in links { link.plot == plot }
}

spec fn is_open(links: [Link], plot: Plot) -> Bool {
  not has_gone(links, plot) and any link in links { are_neighbors(link.plot, plot) }
}

// Whether the latest spill could go on to this plot.
spec fn leads_on(links: [Link], plot: Plot) -> Bool {
  not has_gone(links, plot) and are_neighbors(links[links.size - 1].plot, plot)
}

spec fn goes_on(links: [Link], choices: [Link]) -> Bool {
  any link in choices { link.cause == links.size - 1 }
}

// Even a corner plot has two neighbors, one beside it and one across a lane.
proof fn the_opening_has_no_dead_end(links: [Link]) {
  require links.size > 0
  claim if links.size < opening_run {
    any plot in 0..plots.count { leads_on(links, plot) }
  }
}

// The village is all of a piece, so until every pot has gone, one that has is beside one that
// hasn't.
proof fn trouble_can_always_spread(links: [Link]) {
  require 0 < links.size < plots.count
  claim any plot in 0..plots.count { is_open(links, plot) }

  if every plot in 0..plots.count { has_gone(links, plot) } {
    pigeonhole(range_list(0, plots.count), plot => plot, links.map(link => Int(link.plot)))
  }

  prove any plot in 0..plots.count { not has_gone(links, plot) }
  prove has_gone(links, links[0].plot)
}

pub fn Chain.plot(self, pot: Pot) -> Plot { @links[pot].plot }

pub fn Chain.spills_at(self, pot: Pot) -> Int { first_spill + pot * spill_gap + @links[pot].delay }

pub fn Chain.cause(self, pot: Pot) -> Pot? {
  claim (result is none) == (pot == 0)
  claim if result is some(cause) { cause < pot and are_neighbors(@plot(cause), @plot(pot)) }

  @links[pot].cause
}

// This pot, then the one that set it off, and so on back to the first of the morning.
pub fn Chain.trace(self, pot: Pot) -> List<Pot> {
  claim result.size > 0 and result[0] == pot and result[result.size - 1] == 0
  claim every step in 1..result.size { @cause(result[step - 1]) == result[step] }

  var pots: List<Pot> = [pot]
  if @cause(pot) is some(cause) { pots.append(@trace(cause)) }
  pots
}

pub proof fn no_plot_has_two_pots(chain: Chain, earlier: Pot, later: Pot) {
  claim if earlier < later { chain.plot(earlier) != chain.plot(later) }
}
