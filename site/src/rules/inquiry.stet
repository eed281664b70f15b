// Working a chain back by hand. Each question asks what set off the figure that was caught last.
import ./chain { Pot }
import ./clock { Time }
import ./cues { Cue }
import ./morning { Mishap, Morning }
import ./plots
import ./story

// Every pot but the first has an animal and a bystander.
pub type LaterPot = Int where 1 <= it < plots.count

// An animal or a bystander goes by the pot whose family it helps to distract.
pub type Figure = pot(Pot) | bystander(LaterPot) | animal(LaterPot) | astrologer

pub type Verdict = wrong | too_soon | caught | too_late

pub type Inquiry {
  pub readonly began_with: Pot,
  // The figure that was caught last, or at first the pot that the inquiry is into.
  pub readonly latest: Figure,
  // The pots whose three questions have been answered, in the order of a trace.
  pub readonly solved: List<Pot> = [],
  pub readonly wrong_picks: Int = 0,
}

pub fn Inquiry.new(day: Morning, time: Time) -> Inquiry {
  spilled = story.pots_spilled(day, time)
  pot = if spilled == 0 { plots.count - 1 } else { spilled - 1 }
  Inquiry { began_with: pot, latest: :pot(pot) }
}

// Where the last line about the first family stops.
pub fn Inquiry.opens_at(self, day: Morning) -> Time {
  story.sentence(day, @began_with)[3].best_seen()
}

pub fn Inquiry.pick(edit self, day: Morning, figure: Figure, time: Time) -> Verdict {
  verdict = judge(day, @latest, figure, time)
  if verdict == :wrong { @wrong_picks += 1 }
  if verdict == :caught {
    if @latest is :animal(pot) { @solved.push(pot) }
    @latest = figure
  }

  verdict
}

// Judges a pick of `figure` as what set off `effect`.
fn judge(day: Morning, effect: Figure, figure: Figure, time: Time) -> Verdict {
  if cause_of(day, effect) != figure { return :wrong }
  (pot, from, until) = act(figure)
  cue = day.cue(pot, time)
  if cue < from { :too_soon } else if cue < until { :caught } else { :too_late }
}

fn cause_of(day: Morning, effect: Figure) -> Figure? {
  match effect {
    :pot(pot) => if pot == 0 { Figure.astrologer } else { Figure.bystander(pot) }
    :bystander(pot) => Figure.animal(pot)
    :animal(pot) => Figure.pot(mishap(day, pot).cause)
    :astrologer => none
  }
}

// A figure is in the act from one of this pot's cues until another.
fn act(figure: Figure) -> (Pot, Cue, Cue) {
  match figure {
    :pot(pot) => (pot, cues.rises, cues.settles)
    :bystander(pot) => (pot, cues.trips, cues.spills)
    :animal(pot) => (pot, cues.wakes, cues.laps)
    :astrologer => (0, cues.trips, cues.spills)
  }
}

fn mishap(day: Morning, pot: LaterPot) -> Mishap {
  day.mishap(pot) else panic("only the first pot has no mishap")
}

// All who can be picked. They're in alphabetical order, since the order of their pots would point
// to the answer.
pub fn Inquiry.suspects(self, day: Morning) -> List<Figure> {
  later = plots.count - 1
  figures: List<Figure> = match @latest {
    :pot(_) => List.filled_by(later, i => Figure.bystander(i + 1)) + [Figure.astrologer]
    :bystander(_) => List.filled_by(later, i => Figure.animal(i + 1))
    :animal(_) => List.filled_by(plots.count, pot => Figure.pot(pot))
    :astrologer => []
  }

  figures.sorted_by(figure => name(day, figure))
}

// The story's name for a figure, with "the" for "a".
pub fn name(day: Morning, figure: Figure) -> Text {
  match figure {
    :pot(pot) => "the {story.family_name(day, pot)}’ pot"
    :bystander(pot) => definite(mishap(day, pot).bystander.called)
    :animal(pot) => definite(mishap(day, pot).animal.called)
    :astrologer => "the astrologer"
  }
}

fn definite(called: Str) -> Text {
  if called.strip_prefix("a ") is some(noun) { "the {noun}" } else { called }
}

// The next question, or the conclusion if there's none left.
pub fn Inquiry.words(self, day: Morning) -> Text {
  match @latest {
    :pot(pot) => "Who distracted the {story.family_name(day, pot)}?"
    :bystander(_) => "What upset {name(day, @latest)}?"
    :animal(_) => "Whose milk drew {name(day, @latest)}?"
    :astrologer => "The astrologer started it. He only meant to help."
  }
}

pub fn Inquiry.tally(self) -> Text {
  if @wrong_picks == 0 {
    "No wrong picks."
  } else {
    "{@wrong_picks.with_noun("wrong pick", "wrong picks")}."
  }
}

// A figure that's caught needs no reply, since the next question comes.
pub fn reply(day: Morning, figure: Figure, verdict: Verdict) -> Text? {
  match verdict {
    :wrong => "Not {name(day, figure)}."
    :too_soon => "Yes, but catch them in the act. Go later."
    :too_late => "Yes, but catch them in the act. Go earlier."
    :caught => none
  }
}
