// Which part of the print is in its frame.
import icons { Icon }
import page { Rect }
import extra/zoomable { Zoom, Zoomable }
import ./player
import ./scene/area { Area }
import ./scene/camera
import ./scene/layout
import ./scene/point { Point }

var zoom = Zoom()

// The frame's width divided by its height, which on a phone differs from the print's.
var frame_shape = layout.width / layout.height

// The last zoom that following chose. Once someone pans or zooms away from it, following stops.
var followed: Zoom? = none
pub live is_following = @followed == @zoom

fn follow() {
  shot = camera.shot(player.day, player.time, @frame_shape)
  @zoom = Zoom(
    scale: camera.enlargement(shot),
    x: shot.middle().x / layout.width,
    y: shot.middle().y / layout.height,
  )

  @followed = @zoom
}

fn show_all() {
  @zoom = Zoom()
  @followed = none
}

// How the picture was at some moment, to put back with `restore`.
pub type Snapshot { zoom: Zoom, is_followed: Bool }

pub fn snapshot() -> Snapshot { Snapshot { zoom: @zoom, is_followed: @is_following } }

pub fn restore(earlier: Snapshot) {
  if earlier.is_followed { follow() } else { @zoom = earlier.zoom }
}

// What the frame holds, and what it's about to hold. The two differ while a zoom by hand is still
// gliding.
pub fn framed() -> List<Area> {
  frame = page.rect(".zoomable-frame") else panic("the frame is always drawn")
  print = page.rect(".layers") else panic("the print is always drawn")
  [framed_now(frame, print), framed_at_rest(frame)]
}

fn framed_now(frame: Rect, print: Rect) -> Area {
  units_per_pixel = layout.width / print.width
  top_left = Point(frame.x - print.x, frame.y - print.y) * units_per_pixel
  Area(top_left, top_left + Point(frame.width, frame.height) * units_per_pixel)
}

fn framed_at_rest(frame: Rect) -> Area {
  pixels_per_unit = min(frame.width / layout.width, frame.height / layout.height) * @zoom.scale
  camera.centered(
    Point(@zoom.x * layout.width, @zoom.y * layout.height),
    Point(frame.width, frame.height) / pixels_per_unit,
  )
}

task keep_up {
  restart on player.time, player.seed, @frame_shape

  if @is_following { follow() }
}

// Otherwise a zoom by hand that came back to the same place would start following again.
task let_go {
  run while not @is_following

  @followed = none
}

// On a phone, the whole village is too small to make out a face.
task begin_close_on_phones {
  (width, height) = Window.size()
  if min(width, height) < 500 { follow() }
}

pub view Lens(children: view(), ...div) {
  task measure_frame {
    run while @is_following

    await page.watch_rect(".zoomable-frame", frame => {
      if frame is some(box) and box.width > 0.0 and box.height > 0.0 {
        @frame_shape = box.width / box.height
      }
    })
  }

  <div class="block" class.following={@is_following} ...>
    <Zoomable label="The village" fills most={6.0} zoom={edit @zoom}>
      <div class="layers">children()</div>
    </Zoomable>
    <button
      class="follow"
      aria-pressed={@is_following}
      on.click={if @is_following { show_all() } else { follow() }}
    >
      <Icon name={icons.scan_eye}/>"Follow closely"
    </button>
  </div>
}
