// A pick can change what's under the pointer, by bringing other suspects or by scrolling. The rest
// of a double press wasn't meant for whatever that is, so it's stopped before it reaches anything.
import browser
import ./lens
import ./player
import ./scene/point { Point }

// A press repeats another if it comes this soon after, and within this many pixels.
const longest_pause = 500ms
const mouse_slip = 12.0
const finger_slip = 40.0

data Pick { spot: Point, scroll: F64, is_right: Bool }

// The pick that the pointer's last press made or repeated.
var last: Pick? = none
var is_repeating = false

pub fn expect_after(click: PointerEvent, is_right: Bool) {
  spot = Point(click.client_x, click.client_y)
  @last = Pick { spot, scroll: window.scroll_y, is_right }
  @is_repeating = false
  wait_for_repeat()
}

action wait_for_repeat() {
  restart if running

  await sleep(longest_pause)
}

// A wrong figure counts each time, so long as it's still there to be pressed.
fn repeats(press: browser.PointerEvent, pick: Pick) -> Bool {
  slip = if press.pointer_type == "mouse" { mouse_slip } else { finger_slip }
  wait_for_repeat.running
    and (Point(press.client_x, press.client_y) - pick.spot).length() <= slip
    and (pick.is_right or window.scroll_y != pick.scroll)
}

fn stop_if_repeating(event: Event) {
  if not @is_repeating { return }
  event.prevent_default()
  event.stop_propagation()
}

fn begin_press(press: browser.PointerEvent) {
  pick = @last else return
  @is_repeating = repeats(press, pick)
  stop_if_repeating(press)
  if @is_repeating { return }
  @last = none

  // The picture takes presses for a double one from farther apart than this does.
  if press.target?.as<Element>()?.closest(".zoomable-frame") is not none { lens.hold_zoom() }
}

// A click that no pointer made has a count of 0. What follows it is no longer a repeat.
fn end_press(click: browser.PointerEvent) {
  if click.detail > 0 { stop_if_repeating(click) } else { @last = none }
}

task stop_repeats {
  run while @last is not none

  window.on_pointerdown(press => begin_press(press), capture: true)
  window.on_touchstart(touch => stop_if_repeating(touch), capture: true, passive: false)
  window.on_pointerup(_ => wait_for_repeat(), capture: true)
  window.on_click(click => end_press(click), capture: true)
  await sleep(forever)
}

// Whoever has moved the froth is aiming afresh.
task forget_pick {
  restart on player.time, player.seed

  @last = none
}
