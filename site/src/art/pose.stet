// How a person stands. Angles are in degrees, for someone who faces right.
import ../rules/cues { Cue, Mood }
import ../scene/timing { arc, mix, progress, smooth, sway }
import ./loads { Grip }

// Both parts of an arm hang straight down at 0, point ahead at 90, and point up at 180.
pub data Arm { upper: F64, lower: F64 }

pub fn Arm.new(upper: F64, lower: F64) -> Arm { Arm { upper, lower } }

pub type Expression = smile | gasp | laugh

pub data Pose {
  is_turned: Bool = false,
  hop: F64 = 0.0,
  // The whole body spins about the hips, and the legs kick forward from them.
  spin: F64 = 0.0,
  kick: F64 = 0.0,
  stride: F64 = 0.0,
  lean: F64 = 0.0,
  nod: F64 = 0.0,
  near: Arm = Arm(-12.0, 25.0),
  far: Arm = Arm(12.0, 40.0),
  face: Expression = :smile,
}

// `quirk` is any number that differs from one person to the next, to keep them out of step.
pub fn at_hearth(mood: Mood, cue: Cue, quirk: Int) -> Pose {
  match mood {
    :watching if cues.milk(cue) == :rising => marveling
    :watching => watching(held(cue), quirk)
    :distracted => distracted(cue, quirk)
    :astonished => astonished(progress(cue, cues.turns_back, cues.turns_back + 22))
    :celebrating => dancing(cue, quirk)
  }
}

// Idle poses are held for a few seconds at a time, so that most of the crowd is left alone in any
// one frame.
fn held(cue: Cue) -> Cue { cue - cue.floor_mod(3) }

const marveling = Pose {
  hop: 2.0,
  lean: 6.0,
  nod: -18.0,
  near: Arm(-35.0, -10.0),
  far: Arm(70.0, 120.0),
  face: :gasp,
}

// They lean closer and closer as the moment comes.
fn watching(cue: Cue, quirk: Int) -> Pose {
  suspense = smooth(progress(cue, -420, cues.turns))
  Pose {
    lean: mix(2.0, 13.0, suspense) + 2.0 * sway(cue + 53 * quirk, 260),
    nod: 5.0,
    near: if quirk % 2 == 0 { Arm(25.0, 125.0) } else { Arm(-42.0, 35.0) },
    far: Arm(25.0, 135.0),
  }
}

fn distracted(cue: Cue, quirk: Int) -> Pose {
  Pose {
    is_turned: true,
    hop: 7.0 * arc(progress(cue, cues.turns, cues.turns + 14)),
    lean: 8.0,
    nod: -10.0,
    far: if quirk % 2 == 0 { Arm(92.0, 100.0) } else { Arm(75.0, 185.0) },
    face: :gasp,
  }
}

fn astonished(jump: F64) -> Pose {
  Pose {
    hop: 12.0 * arc(jump),
    lean: -12.0,
    nod: 16.0,
    near: Arm(-65.0, -125.0),
    far: Arm(65.0, 125.0),
    face: :gasp,
  }
}

pub fn dancing(cue: Cue, quirk: Int) -> Pose {
  beat = sway(held(cue) + 17 * quirk, 76)
  Pose {
    hop: 6.0 * beat.abs(),
    lean: 5.0 * beat,
    nod: -14.0,
    near: Arm(-105.0, -160.0 - 20.0 * beat),
    far: Arm(105.0, 150.0 - 20.0 * beat),
    face: :laugh,
  }
}

pub fn in_lane(grip: Grip, cue: Cue) -> Pose {
  match cues.bystander(cue) {
    :strolling => carrying(grip, cue)
    :fallen => tumbling(cue)
    :cheering => dancing(cue, 0)
  }
}

fn carrying(grip: Grip, cue: Cue) -> Pose {
  step = sway(cue, 56)
  (near, far) = match grip {
    :in_front => (Arm(15.0, 80.0 + 20.0 * step), Arm(60.0, 95.0 - 20.0 * step))
    :on_head => (Arm(-20.0 * step, 10.0), Arm(135.0, 190.0))
    :aloft => (Arm(-20.0 * step, 10.0), Arm(105.0, 170.0))
  }

  Pose { stride: 7.0 * step, hop: 1.5 * step.abs(), near, far }
}

// A backward somersault ends in a sit-down, and nobody is any the worse for it.
fn tumbling(cue: Cue) -> Pose {
  flight = progress(cue, cues.trips, cues.sits)
  seated = flight - smooth(progress(cue, cues.cheers - 24, cues.cheers))
  Pose {
    ..astonished(0.0),
    hop: 52.0 * arc(flight) - 25.0 * seated,
    spin: -360.0 * smooth(flight),
    kick: 88.0 * seated,
    nod: 10.0 * sway(cue, 60),
  }
}

pub fn of_astrologer(cue: Cue) -> Pose {
  match cues.astrologer(cue) {
    :reading => Pose { nod: 24.0, near: Arm(20.0, 100.0), far: Arm(35.0, 105.0) }
    :startled => astonished(progress(cue, cues.wakes, cues.dashes))
    :hurrying => Pose { ..carrying(:aloft, 2 * cue), lean: 14.0, face: :gasp }
    :warning | :sheepish => Pose { far: Arm(95.0, 160.0 + 20.0 * sway(cue, 24)), face: :gasp }
    :cheering => dancing(cue, 5)
  }
}
