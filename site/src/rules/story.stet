// The morning in words. Each pot gets one sentence, with a clause for each link in its mishap.
import ./chain { Pot }
import ./clock { Time }
import ./cues
import ./morning { Morning }
import ./plots

pub data Clause { words: Text, begins: Int }

const clause_cues = [cues.wakes, cues.trips, cues.turns, cues.spills]

// A thing is easiest to see just after it has begun.
pub fn Clause.best_seen(self) -> Int { @begins + 12 }

pub fn family_name(day: Morning, pot: Pot) -> Text { "{day.household(pot).family.surname}s" }

pub fn sentence(day: Morning, pot: Pot) -> List<Clause> {
  claim result.size == 4
  claim every clause in result { 0 < clause.begins <= clause.best_seen() < clock.end }

  words = wording(day, pot)
  List.filled_by(words.size, i => {
    Clause { words: words[i], begins: day.chain.spills_at(pot) + clause_cues[i] }
  })
}

// Wherever a line stops, the thing that it tells of is going on, and its sentence is the one shown.
pub proof fn each_line_stops_on_its_event(day: Morning, pot: Pot, line: Int, time: Time) {
  require 0 <= line < 4

  spec cue = day.cue(pot, time)
  claim if sentence(day, pot) returns clauses and time == clauses[line].best_seen() {
    current_pot(day, time) == pot and match (pot, line) {
      (0, 0) => cues.astrologer(cue) == :startled
      (0, 1) => cues.astrologer(cue) == :hurrying
      (0, 2) => cues.astrologer(cue) == :warning
      (_, 0) => cues.animal(cue) == :alert and cues.has_ring(cue)
      (_, 1) => cues.animal(cue) == :dashing and cues.bystander(cue) == :fallen
      (_, 2) => cues.load(cue) == :crossing
      else => cues.milk(cue) == :spilling and cues.family(cue) == :distracted
    }
  }
}

const punchlines: List<Text> = [
  "and so, after all that waiting, they miss it.",
  "and they turn to look just as their pot goes.",
  "and that, of course, is when their milk boils over.",
  "and their milk boils over behind their backs.",
]

fn wording(day: Morning, pot: Pot) -> List<Text> {
  family = family_name(day, pot)
  mishap = day.mishap(pot) else return [
    "The first steam of the year alerts the astrologer,",
    "who hurries over from next door",
    "to warn the {family} not to look away,",
    "and they turn to listen just as their pot goes.",
  ]

  [
    "The {family_name(day, mishap.cause)}’ milk draws {mishap.animal.called},",
    "which {mishap.animal.upsets} {mishap.bystander.called},",
    "whose {mishap.bystander.loses} the {family}’ yard,",
    punchlines[pot % punchlines.size],
  ]
}

// The pot whose mishap is going on, or has just ended.
pub fn current_pot(day: Morning, time: Time) -> Pot {
  for pot in reverse 0..plots.count {
    if day.cue(pot, time) >= cues.wakes { return pot }
  }

  0
}

pub fn pots_spilled(day: Morning, time: Time) -> Int {
  claim 0 <= result <= plots.count
  claim every pot: Pot {
    (pot < result) == (cues.milk(day.cue(pot, time)) is :spilling | :spilled)
  }

  List.filled_by(plots.count, pot => day.cue(pot, time)).count(cue => cue >= cues.spills)
}

pub fn is_over(day: Morning, time: Time) -> Bool {
  day.cue(plots.count - 1, time) >= 2 * cues.cheers
}

// The moments at which the buttons for the previous and the next event stop.
fn stops(day: Morning) -> List<Int> {
  claim result.size == 4 * plots.count
  claim every i, stop in result { stop == day.chain.spills_at(i / 4) + clause_cues[i % 4] + 12 }

  List
    .filled_by(plots.count, pot => sentence(day, pot))
    .flat_map(clauses => clauses.map(clause => clause.best_seen()))
}

pub fn stop_after(day: Morning, time: Time) -> Int {
  stops(day).first_where(stop => stop > time) else clock.end
}

pub fn stop_before(day: Morning, time: Time) -> Int {
  claim 0 <= result and (result < time or time == 0)

  // It passes over no line's stop.
  claim every pot: Pot {
    every cue in clause_cues { not (result < day.chain.spills_at(pot) + cue + 12 < time) }
  }

  stops(day).last_where(stop => stop < time) else 0
}
