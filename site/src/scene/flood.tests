fn wet_between(day: Morning, lane: Int, left: F64, right: F64, time: Int) -> Bool {
  all = runnels(day)
  streams = all.filter_map(runnel => stream(runnel, all, clock.nearest(time)))
  streams.any(wet => wet.lane == lane and wet.left <= right and left <= wet.right)
}

test "an animal lies dry until the spill that's blamed for it arrives" {
  set_time_limit(120s)
  for seed in 1..=9999 {
    day = Morning(seed)
    for pot in 1..12 {
      cause = day.chain.cause(pot) else panic("only the first pot has no cause")
      crossing = layout.crossing(day, cause, pot)
      (bed, puddle) = (crossing.bed().x, crossing.puddle().x)
      wakes = day.chain.spills_at(pot) + cues.wakes
      expect not wet_between(
        day,
        crossing.lane,
        min(bed, puddle) - 25.0,
        max(bed, puddle) + 25.0,
        wakes - 1,
      )
      expect wet_between(day, crossing.lane, puddle, puddle, wakes)

      lures = runnels(day).filter(runnel => (runnel.at(1.0) - crossing.puddle()).length() < 0.1)
      expect lures.map(lure => lure.at(0.0)) == [layout.yard(day, cause).hearth()]
    }
  }
}

// Whether a spot is within `margin` of the mound that the largest sleeping animals fit in.
fn touches_sleeper(bed: Point, spot: Point, margin: F64 = 0.0) -> Bool {
  (aside, up) = (spot.x - bed.x, bed.y - spot.y)
  up > -margin and (aside / (64.0 + margin)).hypot(max(up, 0.0) / (56.0 + margin)) < 1.0
}

const runnel_half_width = 9.0

fn is_bed_dry(day: Morning, bed: Point, time: Time) -> Bool {
  all = runnels(day)
  for runnel in all {
    for step in 0..=30 {
      spot = runnel.at(runnel.share_run(time) * F64(step) / 30.0)
      if touches_sleeper(bed, spot, margin: runnel_half_width) { return false }
    }

    wet = stream(runnel, all, time) else continue
    if touches_sleeper(bed, layout.on_lane(wet.lane, bed.x.clamp(wet.left, wet.right))) {
      return false
    }
  }

  true
}

// Milk never runs back, so the last second of an animal's sleep speaks for all of it.
fn do_animals_sleep_dry(day: Morning) -> Bool {
  for pot in 1..12 {
    cause = day.chain.cause(pot) else panic("only the first pot has no cause")
    bed = layout.crossing(day, cause, pot).bed()
    if not is_bed_dry(day, bed, day.chain.spills_at(pot) + cues.wakes - 1) { return false }
  }

  true
}

test "no runnel or stream touches any part of a sleeping animal, in any shuffled morning" {
  set_time_limit(120s)
  for seed in 1..=9999 { expect do_animals_sleep_dry(Morning(seed)) }
}

test "animals sleep dry whatever the seed" (seed: Int) {
  expect do_animals_sleep_dry(Morning(seed))
}

test "milk never runs back" (seed: Int, a: Time, b: Time) {
  (earlier, later) = (min(a, b), max(a, b))
  expect pool_radius(earlier - 300) <= pool_radius(later - 300)
  all = runnels(Morning(seed))
  for runnel in all {
    expect runnel.share_run(earlier) <= runnel.share_run(later)
    before = stream(runnel, all, earlier) else continue
    expect stream(runnel, all, later) is some(after)
      and after.left <= before.left
      and before.right <= after.right
  }
}

test "there's no pool until the pot has boiled over" {
  expect pool_radius(-1) == 0.0 and pool_radius(0) == 0.0 and pool_radius(1) > 0.0
}
