// The picture's place on the page. This puts its parts together, and brings it into sight.
import ./lens { Lens }
import ./overlay { Overlay }
import ./player
import ./pressing
import ./print { Print }
import ./search
import ./sleuthing
import ./tracing

pub view Sheet() {
  <div class="sheet">
    <Lens
      id="picture"
      on.pointermove={pressing.move()}
      on.pointerup={pressing.lift()}
      on.pointercancel={pressing.cancel()}
    >
      <Print
        day={player.day}
        time={player.time}
        traced={if sleuthing.open is some(open) { open.solved } else { tracing.pots }}
        is_found={search.is_found}
      />
      <Overlay/>
    </Lens>
  </div>
}

// On a small screen, reaching a line of the story can scroll the picture out of sight.
task keep_on_screen {
  restart on player.stops_made

  if lens.is_following and player.stops_made > 0 { Window.scroll_into_view("picture") }
}

// The button that began the inquiry has gone, and on a phone it was far below the picture.
task turn_to_inquiry {
  run while sleuthing.open is not none

  Window.focus_match(".zoomable-frame", 0)
  Window.scroll_to("picture")
}
