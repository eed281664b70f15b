// One whole morning, dealt from a seed. Nothing in it changes as time passes: a moment is looked up
// and never stepped to, so it can't matter which way you came.
import random { Rng }
import ./cast { Animal, Bystander, Family, Member, Relative }
import ./chain { Chain, Pot }
import ./clock { Time }
import ./cues { Cue, Mood }
import ./plots

pub data Household { family: Family, relatives: List<Relative> }

// The spill at `cause` draws the animal, which upsets the bystander.
pub data Mishap { cause: Pot, animal: Animal, bystander: Bystander }

pub type Morning {
  pub readonly seed: Int,
  pub readonly chain: Chain,
  // The pot whose family's small girl sees it rise.
  pub readonly witness: Pot,
  households: List<Household>,
  animals: List<Animal>,
  bystanders: List<Bystander>,
}
  claim @witness >= earliest_witness
  claim @households.size == plots.count
  claim @animals.size == plots.count - 1 and @bystanders.size == plots.count - 1
  claim @animals[0] == :cat and @bystanders[0] == :drummer

  // Nobody is cast twice, so a name in the story can only mean one figure on the print.
  claim @households.all_distinct(home => home.family)
  claim @animals.all_distinct(animal => animal) and @bystanders.all_distinct(person => person)

  // Every girl has relatives to miss the milk, and a yard has room for four.
  claim every home in @households { 3 <= home.relatives.size <= 4 }

// The witness is never at the first few pots, which are there to teach the joke.
const earliest_witness = 3

pub fn Morning.new(seed: Int) -> Morning {
  // Every seed deals a morning, so the promises about mornings leave no seed out.
  claim terminates
  claim never panics

  var rng = random.new(seed)
  chain = Chain(edit rng)
  witness = earliest_witness + rng.below(plots.count - earliest_witness)

  // The cat and the drummer always open the show.
  animals = running_order(Animal.all, edit rng)
  bystanders = running_order(Bystander.all, edit rng)

  Morning { seed, chain, witness, households: deal_households(edit rng), animals, bystanders }
}

// Shuffles all but the first.
fn running_order<T: Copy + Equal>(players: [T], edit rng: Rng) -> List<T> {
  require players.size > 0
  claim result.size == players.size and result[0] == players[0]
  claim result.all_distinct(player => player) == players.all_distinct(player => player)

  var order: List<T> = players
  rng.shuffle(edit order[1..])
  prove is_permutation(order, players)
  order
}

fn deal_households(edit rng: Rng) -> List<Household> {
  claim result.size == plots.count and result.all_distinct(home => home.family)
  claim every home in result { 3 <= home.relatives.size <= 4 }

  var households = List<Household>()
  for family in Family.all {
    size = 3 + rng.below(2)
    households.push(Household { family, relatives: rng.sample(Relative.all, size) })
  }

  rng.shuffle(edit households)
  households
}

pub fn Morning.household(self, pot: Pot) -> read Household { @households[pot] }

// The first pot has no spill to blame. Its family is distracted by the astrologer.
pub fn Morning.mishap(self, pot: Pot) -> Mishap? {
  claim (result is none) == (pot == 0)
  claim if result is some(mishap) { @chain.cause(pot) == mishap.cause }

  cause = try @chain.cause(pot)
  Mishap { cause, animal: @animals[pot - 1], bystander: @bystanders[pot - 1] }
}

pub fn Morning.cue(self, pot: Pot, time: Time) -> Cue { time - @chain.spills_at(pot) }

// This is negative until the pot steams. The others wait until the astrologer has set out, so that
// it's plain which one he saw.
pub fn Morning.seconds_steaming(self, pot: Pot, time: Time) -> Int {
  @cue(0, time) - (if pot == 0 { cues.steams } else { cues.trips })
}

pub fn Morning.mood(self, pot: Pot, member: Member, time: Time) -> Mood {
  cue = @cue(pot, time)
  if member == :girl and pot == @witness { cues.witness(cue) } else { cues.family(cue) }
}
