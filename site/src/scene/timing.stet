// Ways to turn a time into a movement. None of them remembers anything.
import math { pi }

// How far `now` is from `from` to `to`, which stays 0 before and 1 after.
pub fn progress(now: Int, from: Int, to: Int) -> F64 {
  require from < to

  (F64(now - from) / F64(to - from)).clamp(0.0, 1.0)
}

pub fn smooth(share: F64) -> F64 { share * share * (3.0 - 2.0 * share) }
pub fn slowing(share: F64) -> F64 { share * (2.0 - share) }

// Rises from 0 to 1 and falls back, as something thrown does.
pub fn arc(share: F64) -> F64 { 4.0 * share * (1.0 - share) }

pub fn mix(from: F64, to: F64, share: F64) -> F64 { from + (to - from) * share }

// Goes from 0 up to 1 in each period, and starts over.
pub fn cycle(now: Int, period: Int) -> F64 { F64(now.floor_mod(period)) / F64(period) }

// Swings between -1 and 1, once in each period.
pub fn sway(now: Int, period: Int) -> F64 { (2.0 * pi * cycle(now, period)).sin() }

expect progress(-5, 0, 8) == 0.0 and progress(2, 0, 8) == 0.25 and progress(9, 0, 8) == 1.0
expect cycle(-1, 4) == 0.75
