// How the inquiry into who started it is going.
import ./player
import ./rules/inquiry { Inquiry }
import ./tracing

pub var open: Inquiry? = none

pub fn begin() {
  begun = Inquiry(player.day, player.time)
  tracing.clear()
  player.stop_at(begun.opens_at(player.day))
  @open = begun
}

pub fn close() {
  closed = @open.take() else return
  tracing.keep(closed.began_with)
}

task forget_inquiry {
  restart on player.seed

  @open = none
}
