// The timing of one mishap. Everything here depends only on a Cue, which is the number of seconds
// since the pot boiled over. It's negative while the mishap is building up.

pub type Cue = Int

// The first pot begins to steam, which the astrologer is about to notice.
pub const steams = -320

// Somebody else's milk reaches a sleeping animal, which dashes for it through a bystander.
pub const wakes = -290
pub const dashes = -255
pub const trips = -205
pub const laps = -165

// The bystander's somersault lasts from the trip until just after the animal has reached the milk.
pub const sits = laps + 6

// What the bystander was carrying crosses the yard, and the family turns to look.
pub const turns = -85
pub const rises = -70
pub const spills = 0
pub const lands = 50
pub const settles = 70
pub const turns_back = 80
pub const cheers = 135

pub type AnimalState = asleep | alert | dashing | lapping
pub type BystanderState = strolling | fallen | cheering
pub type LoadState = carried | loose | crossing | landed
pub type AstrologerState = reading | startled | hurrying | warning | sheepish | cheering
pub type Mood = watching | distracted | astonished | celebrating
pub type MilkState = warming | rising | spilling | spilled

pub fn animal(cue: Cue) -> AnimalState {
  if cue < wakes { return :asleep }
  if cue < dashes { return :alert }
  if cue < laps { :dashing } else { :lapping }
}

// A ring leads the eye to the animal that's about to cause trouble.
pub fn has_ring(cue: Cue) -> Bool { wakes <= cue < trips }

pub fn bystander(cue: Cue) -> BystanderState {
  if cue < trips { return :strolling }
  if cue < cheers { :fallen } else { :cheering }
}

pub fn load(cue: Cue) -> LoadState {
  if cue < trips { return :carried }
  if cue < turns { return :loose }
  if cue < lands { :crossing } else { :landed }
}

// The first pot has no animal, bystander or load. The astrologer plays all of their parts.
pub fn astrologer(cue: Cue) -> AstrologerState {
  if cue < wakes { return :reading }
  if cue < trips { return :startled }
  if cue < turns { return :hurrying }
  if cue < lands { return :warning }
  if cue < cheers { :sheepish } else { :cheering }
}

pub fn family(cue: Cue) -> Mood {
  if cue < turns { return :watching }
  if cue < turns_back { return :distracted }
  if cue < cheers { :astonished } else { :celebrating }
}

// The one child who never looks away is already cheering while her family's backs are turned.
pub fn witness(cue: Cue) -> Mood {
  if cue < spills { :watching } else { :celebrating }
}

pub fn milk(cue: Cue) -> MilkState {
  if cue < rises { return :warming }
  if cue < spills { return :rising }
  if cue < settles { :spilling } else { :spilled }
}
