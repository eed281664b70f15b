// How the inquiry into who started it is going.
import ./player
import ./rules/inquiry { Figure, Inquiry }
import ./tracing

pub var open: Inquiry? = none
pub var reply: Text? = none
pub var picks_made = 0

pub fn begin() {
  begun = Inquiry(player.day, player.time)
  tracing.clear()
  player.stop_at(begun.opens_at(player.day))
  @open = begun
}

pub fn pick(figure: Figure) {
  var going_on = @open else return
  player.pause()
  @reply = inquiry.reply(player.day, figure, going_on.pick(player.day, figure, player.time))
  @picks_made += 1
  @open = going_on
  if going_on.latest == :astrologer { close() }
}

pub fn close() {
  closed = @open.take() else return
  @reply = none
  tracing.keep(closed.began_with)
}

task forget_inquiry {
  restart on player.seed

  @open = none
}

// A reply is about one moment, and mustn't be there still when someone comes back to it.
task forget_reply {
  restart on player.time, player.seed

  @reply = none
}
