// The tip for a pot on the timeline. The slider lies over the pots and takes all of the pointer's
// events, so which one is pointed at is worked out from where they're drawn.
import page
import widgets/floating { Placement }
import ./player
import ./rules/chain { Pot }
import ./rules/labels
import ./rules/plots
import ./scene/area { Area }
import ./scene/point { Point }
import ./sleuthing

const above = Placement { side: :top, align: :center, gap: 0 }

// These are in pixels of the window. There's only a pointer while it's over the trough.
var pointer: Point? = none
var rooms: List<Area> = []

pub fn point(event: PointerEvent) {
  @pointer = if event.touch { none } else { Point(event.client_x, event.client_y) }
}

pub fn leave() { @pointer = none }

fn room_selector(pot: Pot) -> Text { "[data-room='{pot}']" }

fn measure_rooms() {
  @rooms = List.filled_by(plots.count, pot => {
    box = page.rect(room_selector(pot)) else panic("every pot is always drawn")
    Area(Point(box.x, box.y), Point(box.x + box.width, box.y + box.height))
  })
}

// Scrolling, resizing or another morning can move the pots under a pointer that's at rest.
task watch_rooms {
  run while @pointer is not none
  restart on player.seed

  measure_rooms()

  // Another morning's pots aren't in their places until the next frame.
  _ = await Window.next_frame()
  await page.watch_rect(".trough", _ => measure_rooms())
}

pub view PotTip() {
  spot = @pointer else return
  pot = area.nearest_holding(@rooms, spot) else return

  <floating.Panel
    key={pot}
    id="pot-tip"
    popup_class="pot-tip"
    anchor={:element(room_selector(pot))}
    placement={above}
  >
    <p role="tooltip">{labels.of_pot(player.day, pot, sleuthing.open)}</p>
  </floating.Panel>
}
