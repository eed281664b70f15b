// The brief's rules, proved for every morning that can be dealt and every moment in it.
import ./cast { Member }
import ./chain { Pot }
import ./clock { Time }
import ./cues { Cue }
import ./morning { Mishap, Morning }
import ./plots

pub proof fn all_is_calm_at_first(day: Morning, pot: Pot, member: Member) {
  spec cue = day.cue(pot, 0)
  claim cues.milk(cue) == :warming and day.mood(pot, member, 0) == :watching
  claim if pot == 0 { cues.astrologer(cue) == :reading } else { cues.animal(cue) == :asleep }
}

pub proof fn every_pot_overflows_and_everyone_celebrates(day: Morning, pot: Pot, member: Member) {
  claim cues.milk(day.cue(pot, clock.end)) == :spilled
  claim day.mood(pot, member, clock.end) == :celebrating
}

// Nobody is left out of the joke for long, and that goes for the one who fell too.
pub proof fn everyone_soon_cheers(day: Morning, pot: Pot, member: Member, time: Time) {
  spec cue = day.cue(pot, time)
  claim if cue >= 3 * 60 {
    day.mood(pot, member, time) == :celebrating and cues.bystander(cue) == :cheering
  }
}

pub proof fn nobody_celebrates_too_soon(day: Morning, pot: Pot, member: Member, time: Time) {
  claim if day.mood(pot, member, time) == :celebrating {
    cues.milk(day.cue(pot, time)) is :spilling | :spilled
  }
}

pub proof fn only_one_child_sees_milk_rise(day: Morning, pot: Pot, member: Member, time: Time) {
  spec is_witness = member == :girl and pot == day.witness
  spec milk = cues.milk(day.cue(pot, time))
  spec mood = day.mood(pot, member, time)
  claim if milk is :rising | :spilling and not is_witness { mood == :distracted }
  claim if milk == :rising and is_witness { mood == :watching }
  claim if is_witness { mood is :watching | :celebrating }
}

// A rise that took no time would keep every promise about what happens during it.
pub proof fn each_rise_lasts_a_minute(day: Morning, pot: Pot, time: Time) {
  spec spills_at = day.chain.spills_at(pot)
  claim 60 <= spills_at <= clock.end
  claim if spills_at - 60 <= time < spills_at { cues.milk(day.cue(pot, time)) == :rising }
}

// The first family turns because the astrologer has spoken, and no spill can be blamed for that.
pub proof fn the_astrologer_causes_the_first_mishap(day: Morning, member: Member, time: Time) {
  spec cue = day.cue(0, time)
  spec astrologer = cues.astrologer(cue)
  spec is_distracted = day.mood(0, member, time) == :distracted
  claim day.mishap(0) is none
  claim if is_distracted { astrologer is :warning | :sheepish }
  claim if astrologer == :warning { is_distracted }
  claim if cues.milk(cue) == :rising { astrologer == :warning }
  claim if astrologer is :reading | :startled | :hurrying {
    every pot: Pot { cues.milk(day.cue(pot, time)) == :warming }
  }
}

// The astrologer has a cause of his own, which is there to be seen before he starts.
pub proof fn the_first_steam_alerts_the_astrologer(day: Morning, pot: Pot, time: Time) {
  spec astrologer = cues.astrologer(day.cue(0, time))
  claim day.seconds_steaming(pot, 0) < 0
  claim if astrologer != :reading { day.seconds_steaming(0, time) >= 30 }
  claim if astrologer is :reading | :startled and pot > 0 { day.seconds_steaming(pot, time) < 0 }
}

// Each line follows one effect back to its cause, from the turned heads to a neighbor's spill.
pub proof fn a_spill_causes_every_other_mishap(day: Morning, pot: Pot, member: Member, time: Time) {
  require pot > 0

  spec cue = day.cue(pot, time)
  claim if day.mood(pot, member, time) == :distracted { cues.load(cue) is :crossing | :landed }
  claim if cues.load(cue) != :carried { cues.bystander(cue) != :strolling }
  claim if cues.bystander(cue) != :strolling { cues.animal(cue) is :dashing | :lapping }
  claim if cues.animal(cue) != :asleep {
    day.mishap(pot) is some(mishap)
      and cues.milk(day.cue(mishap.cause, time)) == :spilled
      and plots.are_neighbors(day.chain.plot(mishap.cause), day.chain.plot(pot))
  }
}

// A cause that lasted no time would still come first, but nobody could see it. Thirty village
// seconds take half a second to play.
pub proof fn each_cause_shows_before_its_effect(cue: Cue) {
  require -clock.end <= cue <= clock.end

  spec earlier = cue - 30
  claim if cues.animal(cue) == :dashing { cues.animal(earlier) != :asleep }
  claim if cues.bystander(cue) == :fallen { cues.animal(earlier) is :dashing | :lapping }
  claim if cues.family(cue) == :distracted { cues.load(earlier) != :carried }
  claim if cues.astrologer(cue) == :hurrying { cues.astrologer(earlier) != :reading }
  claim if cues.astrologer(cue) == :warning { cues.astrologer(earlier) is :hurrying | :warning }
}

// Whoever is hunting for the child never has to watch two pots at once.
pub proof fn pots_go_one_at_a_time(day: Morning, earlier: Pot, later: Pot, time: Time) {
  claim if earlier < later and cues.milk(day.cue(later, time)) != :warming {
    cues.milk(day.cue(earlier, time)) == :spilled
  }

  claim if earlier < later and cues.animal(day.cue(later, time)) != :asleep {
    cues.milk(day.cue(earlier, time)) == :spilled
  }
}

pub proof fn an_animal_has_a_ring_from_its_waking_until_the_fall(cue: Cue) {
  claim cues.has_ring(cue) == (cues.animal(cue) != :asleep and cues.bystander(cue) == :strolling)
}

// The eye is never sent two ways at once, nor away from a pot that's going.
pub proof fn a_ring_has_no_rival(day: Morning, pot: Pot, other: Pot, time: Time) {
  spec cue = day.cue(other, time)
  claim if cues.has_ring(day.cue(pot, time)) {
    (other == pot or not cues.has_ring(cue)) and cues.milk(cue) is :warming | :spilled
  }
}

pub proof fn the_cat_and_the_drummer_open_the_show(day: Morning) {
  claim day.mishap(1) == Mishap { cause: 0, animal: :cat, bystander: :drummer }
}

pub proof fn the_drums_spill_starts_something_else(day: Morning) {
  claim any pot: Pot { day.mishap(pot) is some(mishap) and mishap.cause == 1 }
}

pub proof fn nobody_is_cast_twice(day: Morning, earlier: Pot, later: Pot) {
  require earlier < later
  claim day.household(earlier).family != day.household(later).family
  claim if day.mishap(earlier) is some(one) and day.mishap(later) is some(other) {
    one.animal != other.animal and one.bystander != other.bystander
  }
}
