// Working a chain back by hand. Each question asks what set off the figure that was caught last.
import ./chain { Pot }
import ./clock { Time }
import ./cues { Cue }
import ./morning { Mishap, Morning }
import ./plots
import ./story

// Every pot but the first has an animal and a bystander.
pub type LaterPot = Int where 1 <= it < plots.count

// An animal or a bystander goes by the pot whose family it helps to distract.
pub type Figure = pot(Pot) | bystander(LaterPot) | animal(LaterPot) | astrologer

pub type Verdict = wrong | too_soon | caught | too_late

pub type Inquiry {
  pub readonly began_with: Pot,
  // The figure that was caught last, or at first the pot that the inquiry is into.
  pub readonly latest: Figure,
  // The pots whose three questions have been answered, in the order of a trace.
  pub readonly solved: List<Pot> = [],
  pub readonly wrong_picks: Int = 0,
}
  // The trail never comes back to a mishap that's solved.
  claim every pot in @solved { distance_back(@latest) <= 3 * pot }

pub fn Inquiry.new(day: Morning, time: Time) -> Inquiry {
  claim result.latest == :pot(result.began_with) and result.solved == [] and result.wrong_picks == 0
  claim every pot: Pot { not result.has_culprits_of(pot) }
  claim if day.cue(0, time) < cues.spills {
    result.began_with == plots.count - 1
  } else {
    every pot: Pot {
      (pot <= result.began_with) == (day.cue(pot, time) >= cues.spills)
    }
  }

  spilled = story.pots_spilled(day, time)
  pot = if spilled == 0 { plots.count - 1 } else { spilled - 1 }
  Inquiry { began_with: pot, latest: :pot(pot) }
}

// Where the last line about the first family stops.
pub fn Inquiry.opens_at(self, day: Morning) -> Time {
  story.sentence(day, @began_with)[3].best_seen()
}

pub fn Inquiry.pick(edit self, day: Morning, figure: Figure, time: Time) -> Verdict {
  claim result == judge(day, old @latest, figure, time)
  claim @began_with == old @began_with
  claim @latest == if result == :caught { figure } else { old @latest }
  claim @wrong_picks == old @wrong_picks + if result == :wrong { 1 } else { 0 }

  // A mishap's sentence names its pot to blame, so it waits until that has been caught.
  claim if result == :caught and old @latest is :animal(pot) {
    @solved == old @solved + [Pot(pot)]
  } else {
    @solved == old @solved
  }

  // Only catching a pot's animal gives its label its culprits, and they're never taken back.
  claim every pot: Pot {
    @has_culprits_of(pot)
      == ((old self).has_culprits_of(pot)
        or (result == :caught and figure is :animal(caught) and caught == pot))
  }

  verdict = judge(day, @latest, figure, time)
  if verdict == :wrong { @wrong_picks += 1 }
  if verdict == :caught {
    if @latest is :animal(pot) { @solved.push(pot) }
    @latest = figure
  }

  verdict
}

// Whether both the bystander and the animal have been caught. The first pot has neither, and
// catching its astrologer ends the inquiry.
pub fn Inquiry.has_culprits_of(self, pot: Pot) -> Bool {
  @solved.has(pot) or (@latest is :animal(caught) and caught == pot)
}

// Judges a pick of `figure` as what set off `effect`.
fn judge(day: Morning, effect: Figure, figure: Figure, time: Time) -> Verdict {
  if cause_of(day, effect) != figure { return :wrong }
  (pot, from, until) = act(figure)
  cue = day.cue(pot, time)
  if cue < from { :too_soon } else if cue < until { :caught } else { :too_late }
}

fn cause_of(day: Morning, effect: Figure) -> Figure? {
  match effect {
    :pot(pot) => if pot == 0 { Figure.astrologer } else { Figure.bystander(pot) }
    :bystander(pot) => Figure.animal(pot)
    :animal(pot) => Figure.pot(mishap(day, pot).cause)
    :astrologer => none
  }
}

// A figure is in the act from one of this pot's cues until another.
fn act(figure: Figure) -> (Pot, Cue, Cue) {
  match figure {
    :pot(pot) => (pot, cues.rises, cues.settles)
    :bystander(pot) => (pot, cues.trips, cues.spills)
    :animal(pot) => (pot, cues.wakes, cues.laps)
    :astrologer => (0, cues.trips, cues.spills)
  }
}

fn mishap(day: Morning, pot: LaterPot) -> Mishap {
  day.mishap(pot) else panic("only the first pot has no mishap")
}

// All who can be picked. They're in alphabetical order, since the order of their pots would point
// to the answer.
pub fn Inquiry.suspects(self, day: Morning) -> List<Figure> {
  // The list doesn't narrow the answer down, and can't leave it out.
  claim every figure: Figure {
    result.has(figure) == match @latest {
      :pot(_) => figure is :bystander(_) | :astrologer
      :bystander(_) => figure is :animal(_)
      :animal(_) => figure is :pot(_)
      :astrologer => false
    }
  }

  later = plots.count - 1
  figures: List<Figure> = match @latest {
    :pot(_) => List.filled_by(later, i => Figure.bystander(i + 1)) + [Figure.astrologer]
    :bystander(_) => List.filled_by(later, i => Figure.animal(i + 1))
    :animal(_) => List.filled_by(plots.count, pot => Figure.pot(pot))
    :astrologer => []
  }

  figures.sorted_by(figure => name(day, figure))
}

// The story's name for a figure, with "the" for "a".
pub fn name(day: Morning, figure: Figure) -> Text {
  match figure {
    :pot(pot) => "the {story.family_name(day, pot)}’ pot"
    :bystander(pot) => definite(mishap(day, pot).bystander.called)
    :animal(pot) => definite(mishap(day, pot).animal.called)
    :astrologer => "the astrologer"
  }
}

fn definite(called: Str) -> Text {
  if called.strip_prefix("a ") is some(noun) { "the {noun}" } else { called }
}

// The next question, or the conclusion if there's none left.
pub fn Inquiry.words(self, day: Morning) -> Text {
  match @latest {
    :pot(pot) => "Who distracted the {story.family_name(day, pot)}?"
    :bystander(_) => "What upset {name(day, @latest)}?"
    :animal(_) => "Whose milk drew {name(day, @latest)}?"
    :astrologer => "The astrologer started it. He only meant to help."
  }
}

pub fn Inquiry.tally(self) -> Text {
  if @wrong_picks == 0 {
    "No wrong picks."
  } else {
    "{@wrong_picks.with_noun("wrong pick", "wrong picks")}."
  }
}

// A figure that's caught needs no reply, since the next question comes.
pub fn reply(day: Morning, figure: Figure, verdict: Verdict) -> Text? {
  match verdict {
    :wrong => "Not {name(day, figure)}."
    :too_soon => "Yes, but catch them in the act. Go later."
    :too_late => "Yes, but catch them in the act. Go earlier."
    :caught => none
  }
}

// The answers are the figures that the story blames, and a slip of timing is never a wrong pick.
pub proof fn only_the_cause_is_right(day: Morning, effect: Figure, figure: Figure, time: Time) {
  claim (judge(day, effect, figure, time) != :wrong) == match (effect, figure) {
    (:pot(pot), :astrologer) => pot == 0
    (:pot(pot), :bystander(other)) => pot == other
    (:bystander(pot), :animal(other)) => pot == other
    (:animal(pot), :pot(other)) => day.chain.cause(pot) == other
    else => false
  }
}

// This goes by what the print is told to show.
spec fn is_in_the_act(day: Morning, figure: Figure, time: Time) -> Bool {
  match figure {
    :pot(pot) => cues.milk(day.cue(pot, time)) is :rising | :spilling
    :animal(pot) => cues.animal(day.cue(pot, time)) is :alert | :dashing
    :bystander(pot) => cues.bystander(day.cue(pot, time)) == :fallen
      and cues.milk(day.cue(pot, time)) is :warming | :rising
    :astrologer => cues.astrologer(day.cue(0, time)) is :hurrying | :warning
      and cues.milk(day.cue(0, time)) is :warming | :rising
  }
}

pub proof fn the_cause_is_caught_just_in_the_act(
  day: Morning,
  effect: Figure,
  figure: Figure,
  time: Time,
) {
  spec verdict = judge(day, effect, figure, time)
  claim if verdict != :wrong { (verdict == :caught) == is_in_the_act(day, figure, time) }
}

pub proof fn a_reply_never_points_the_wrong_way(
  day: Morning,
  effect: Figure,
  figure: Figure,
  time: Time,
  moment: Time,
) {
  spec verdict = judge(day, effect, figure, time)
  claim if is_in_the_act(day, figure, moment) {
    (if verdict == :too_soon { time < moment }) and (if verdict == :too_late { moment < time })
  }
}

// The next three say that "Previous event" is enough. No question is asked before its answer's act,
// a step back never passes over that act, and each answer is nearer to the astrologer.

pub proof fn no_question_needs_a_step_forward(
  day: Morning,
  inquiry: Inquiry,
  figure: Figure,
  next: Figure,
  time: Time,
) {
  claim if inquiry.opens_at(day) returns opening {
    judge(day, :pot(inquiry.began_with), figure, opening) != :too_soon
  }

  claim if judge(day, inquiry.latest, figure, time) == :caught {
    judge(day, figure, next, time) != :too_soon
  }
}

pub proof fn a_step_back_never_passes_an_answer(
  day: Morning,
  effect: Figure,
  figure: Figure,
  time: Time,
) {
  require judge(day, effect, figure, time) == :too_late
  claim if story.stop_before(day, time) returns stop {
    0 <= stop < time and judge(day, effect, figure, stop) is :too_late | :caught
  }
}

spec fn distance_back(figure: Figure) -> Int {
  match figure {
    :pot(pot) => 3 * pot + 3
    :bystander(pot) => 3 * pot + 2
    :animal(pot) => 3 * pot + 1
    :astrologer => 0
  }
}

pub proof fn every_trail_ends_at_the_astrologer(day: Morning, effect: Figure) {
  claim match cause_of(day, effect) {
    some(cause) => 0 <= distance_back(cause) < distance_back(effect)
    none => effect == :astrologer
  }
}

// Every answer that's still to come is nearer to the astrologer than the latest, so no label names
// it.
pub proof fn no_label_names_an_answer_to_come(inquiry: Inquiry, answer: Figure) {
  require distance_back(answer) < distance_back(inquiry.latest)
  claim match answer {
    :bystander(pot) | :animal(pot) => not inquiry.has_culprits_of(pot)
    :astrologer => not inquiry.has_culprits_of(0)
    :pot(_) => true
  }
}
