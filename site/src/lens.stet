// Which part of the print is in its frame.
import icons { Icon }
import page
import extra/zoomable { Zoom, Zoomable }
import ./overlay { Overlay }
import ./player
import ./print { Print }
import ./scene/camera
import ./scene/layout
import ./search
import ./tracing

var zoom = Zoom()

// The frame's width divided by its height, which on a phone differs from the print's.
var frame_shape = layout.width / layout.height

// The last zoom that following chose. Once someone pans or zooms away from it, following stops.
var followed: Zoom? = none
live is_following = @followed == @zoom

fn follow() {
  shot = camera.shot(player.day, player.time, @frame_shape)
  @zoom = Zoom(
    scale: camera.enlargement(shot),
    x: shot.middle().x / layout.width,
    y: shot.middle().y / layout.height,
  )

  @followed = @zoom
}

fn show_all() {
  @zoom = Zoom()
  @followed = none
}

task keep_up {
  restart on player.time, player.seed, @frame_shape

  if @is_following { follow() }
}

// Otherwise a zoom by hand that came back to the same place would start following again.
task let_go {
  run while not @is_following

  @followed = none
}

// On a small screen, reaching a line of the story can scroll the picture out of sight.
task keep_on_screen {
  restart on player.stops_made

  if @is_following and player.stops_made > 0 { Window.scroll_into_view("picture") }
}

// On a phone, the whole village is too small to make out a face.
task begin_close_on_phones {
  (width, height) = Window.size()
  if min(width, height) < 500 { follow() }
}

pub view Lens() {
  task measure_frame {
    run while @is_following

    await page.watch_rect(".zoomable-frame", frame => {
      if frame is some(box) and box.width > 0.0 and box.height > 0.0 {
        @frame_shape = box.width / box.height
      }
    })
  }

  <div id="picture" class="block" class.following={@is_following}>
    <Zoomable label="The village" fills most={6.0} zoom={edit @zoom}>
      <div class="layers">
        <Print
          day={player.day}
          time={player.time}
          traced={tracing.pots}
          is_found={search.is_found}
        />
        <Overlay/>
      </div>
    </Zoomable>
    <button
      class="follow"
      aria-pressed={@is_following}
      on.click={if @is_following { show_all() } else { follow() }}
    >
      <Icon name={icons.scan_eye}/>"Follow closely"
    </button>
  </div>
}
