// How the inquiry into who started it is going.
import ./player
import ./rules/inquiry { Figure, Inquiry, Verdict }
import ./tracing

pub var open: Inquiry? = none
pub var reply: Text? = none
pub var picks_made = 0

// An inquiry that caught the astrologer, for as long as its trace is kept.
pub var concluded: Inquiry? = none

// In a small window the picture gives up room to an inquiry's words. Those go as a trace comes or
// goes, which mustn't resize the picture, so the room is kept for the rest of the morning.
pub var has_inquired = false

pub fn begin() {
  begun = Inquiry(player.day, player.time)
  tracing.clear()
  player.stop_at(begun.opens_at(player.day))
  @open = begun
  @has_inquired = true
}

// There's no verdict unless an inquiry is open.
pub fn pick(figure: Figure) -> Verdict? {
  var going_on = try @open
  player.pause()
  verdict = going_on.pick(player.day, figure, player.time)
  @reply = inquiry.reply(player.day, figure, verdict)
  @picks_made += 1
  @open = going_on
  if going_on.latest == :astrologer {
    close()
    @concluded = going_on
  }

  verdict
}

pub fn close() {
  closed = @open.take() else return
  @reply = none
  tracing.keep(closed.began_with)
}

task forget_inquiry {
  restart on player.seed

  @open = none
  @has_inquired = false
}

// Keeping the same trace again later mustn't bring the words back.
task forget_conclusion {
  run while @concluded is some(ended) and tracing.pinned != ended.began_with

  @concluded = none
}

// A reply is about one moment, and mustn't be there still when someone comes back to it.
task forget_reply {
  restart on player.time, player.seed

  @reply = none
}
