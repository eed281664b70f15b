// Which morning is on the page, and which moment of it.
import router
import ./rules/clock { Time }
import ./rules/morning { Morning }
import ./rules/story

const seconds_per_ms = 0.06

// Any whole number is a seed, but a shuffle picks one that's short enough to tell a friend.
const most_shuffled = 9999

pub live seed = (router.query("seed") else "").to_int() else 1
pub live day = Morning(@seed)

pub var time: Time = 0
pub var is_playing = false
pub var stops_made = 0

// Taking hold of the morning stops it from playing by itself.
pub fn seek(seconds: Int) {
  pause()
  @time = clock.nearest(seconds)
}

// Jumps to a moment that there's something to see at. Only the froth itself should call `seek`.
pub fn stop_at(seconds: Int) {
  seek(seconds)
  @stops_made += 1
}

pub fn step_back() { stop_at(story.stop_before(@day, @time)) }
pub fn step_on() { stop_at(story.stop_after(@day, @time)) }

pub fn pause() { @is_playing = false }

pub fn toggle() {
  if @time == clock.end { @time = 0 }
  @is_playing = not @is_playing
}

pub fn shuffle() {
  pick = 1 + Random.below(most_shuffled - 1)
  router.push("?seed={if pick == @seed { most_shuffled } else { pick }}")
}

task begin_morning {
  restart on @seed

  @time = 0
  @is_playing = not Window.matches_media("(prefers-reduced-motion: reduce)")
}

task play {
  run while @is_playing

  var last_frame = await Window.next_frame()
  var owed = 0.0
  while @time < clock.end {
    now = await Window.next_frame()

    // A hidden tab gets no frames, so a long gap counts as a short one.
    owed += min(now - last_frame, 250.0) * seconds_per_ms
    last_frame = now
    @time = clock.nearest(@time + owed.floor().to_int_clamped(0, clock.end))
    owed -= owed.floor()
  }

  pause()
}
