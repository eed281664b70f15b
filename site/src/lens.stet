// Which part of the print is in its frame.
import icons { Icon }
import page
import extra/zoomable { Zoom, Zoomable }
import ./overlay { Overlay }
import ./player
import ./print { Print }
import ./scene/camera
import ./scene/layout
import ./scene/timing { mix }
import ./search
import ./tracing

// A close-up shows about this many square units of the print, which is a yard and its surroundings.
const close_up_area = 560.0 * 560.0

var zoom = Zoom()

// The frame's width divided by its height, which on a phone differs from the print's.
var frame_shape = layout.width / layout.height

// The last zoom that following chose. Once someone pans or zooms away from it, following stops.
var followed: Zoom? = none
live is_following = @followed == @zoom

fn follow() {
  focus = camera.focus(player.day, player.time)
  across = (close_up_area * @frame_shape).sqrt() / layout.width
  down = (close_up_area / @frame_shape).sqrt() / layout.height
  closest = 1.0 / min(across, down)
  scale = mix(closest, 1.0, camera.drawn_back(player.day, player.time))
  @zoom = Zoom(
    scale: scale,
    x: kept_inside(focus.x / layout.width, across * closest / scale),
    y: kept_inside(focus.y / layout.height, down * closest / scale),
  )

  @followed = @zoom
}

// Moves the middle of a view that shows `share` of the print, until it doesn't hang over an edge.
fn kept_inside(middle: F64, share: F64) -> F64 {
  half = min(share, 1.0) / 2.0
  middle.clamp(half, 1.0 - half)
}

fn show_all() {
  @zoom = Zoom()
  @followed = none
}

task keep_up {
  restart on player.time, player.seed, @frame_shape

  if @is_following { follow() } else { @followed = none }
}

// On a phone, the whole village is too small to make out a face.
task begin_close_on_phones {
  (width, height) = Window.size()
  if min(width, height) < 500 { follow() }
}

pub view Lens() {
  task measure_frame {
    run while @is_following

    await page.watch_rect(".zoomable-frame", frame => {
      if frame is some(box) and box.width > 0.0 and box.height > 0.0 {
        @frame_shape = box.width / box.height
      }
    })
  }

  <div class="block" class.following={@is_following}>
    <Zoomable label="The village" fills most={6.0} zoom={edit @zoom}>
      <div class="layers">
        <Print
          day={player.day}
          time={player.time}
          traced={tracing.pots}
          is_found={search.is_found}
        />
        <Overlay/>
      </div>
    </Zoomable>
    <button
      class="follow"
      aria-pressed={@is_following}
      on.click={if @is_following { show_all() } else { follow() }}
    >
      <Icon name={icons.scan_eye}/>"Follow closely"
    </button>
  </div>
}
