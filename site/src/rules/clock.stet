// The morning is counted in village seconds, from half past six until eight.

pub const end = 5400
const first_minute = 6 * 60 + 30

pub type Time = Int where 0 <= it <= end

pub fn nearest(seconds: Int) -> Time { seconds.clamp(0, end) }

// What the village clock reads, such as "7:05".
pub fn reading(time: Time) -> Text {
  minute = first_minute + time / 60
  "{minute / 60}:{(minute % 60).zero_pad(2)}"
}

expect reading(0) == "6:30" and reading(2159) == "7:05" and reading(end) == "8:00"
