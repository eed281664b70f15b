// What a press on the print does. Three things are decided, by `begin` and then `click`.
//
// 1. Whether it counts. A pick can change what's under the pointer, by bringing other suspects or
//    by scrolling. The rest of a double press wasn't meant for whatever that is, so it's a repeat,
//    and is stopped before it reaches anything.
// 2. Who it's for. That's whoever is drawn there, or else whoever's room it's in.
// 3. Whether it may zoom. The picture zooms in on a double press, and two picks that both count can
//    look like one. The picture has to get those, since either could become a drag. So for a
//    press on a suspect, or the next after a pick, the zoom is put back as the pointer lifts.
import browser
import ./lens { Snapshot }
import ./player
import ./rules/chain { Pot }
import ./rules/inquiry { Figure, Verdict }
import ./rules/plots
import ./scene/point { Point }
import ./search
import ./sleuthing
import ./tracing

pub type Subject = suspect(Figure) | pot(Pot) | girl(Pot)

// Where a pointer picked a suspect. There's no verdict if the inquiry had ended by then.
data Pick { spot: Point, scroll: F64, verdict: Verdict? }

// The pick that the pointer's last press made or repeated.
var last_pick: Pick? = none
var is_repeat = false

// Whose drawing the pointer last went down on. By the click, the morning may have played on, and a
// browser may have moved a tap to the nearest room.
var aimed_at: Subject? = none

// What to put back, while a press that mustn't zoom is down.
var held: Snapshot? = none

// A repeat can land anywhere on the page, so this hears every press, before anything else does.
task hear_presses {
  window.on_pointerdown(down => begin(down), capture: true)
  await sleep(forever)
}

fn begin(down: browser.PointerEvent) {
  @is_repeat = @last_pick is some(pick) and repeats(down, pick)
  stop_if_repeat(down)
  if @is_repeat { return }

  is_on_print = is_on(down, ".overlay")
  if is_on_print { @aimed_at = drawn_at(down.client_x, down.client_y) }
  is_on_suspect =
    is_on_print and (@aimed_at is some(:suspect(_)) or room_of(down) is some(:suspect(_)))

  // A press that has slipped too far to be a repeat can still be near enough to make a double one.
  follows_pick = @last_pick.take() is not none and is_on(down, ".zoomable-frame")
  if is_on_suspect or follows_pick { @held = lens.snapshot() }
}

// These three are for a pointer on the picture, once the picture has dealt with it. What a drag or
// a pinch has done is kept, and only what lifting does is undone.
pub fn move() {
  if @held is not none { @held = lens.snapshot() }
}

pub fn lift() {
  if @held.take() is some(snapshot) { lens.restore(snapshot) }
}

pub fn cancel() { @held = none }

// A screen reader's click has no pointer and no place, so it's for the room that it was sent to.
pub fn click(event: PointerEvent) {
  room = room_of(browser.event_of(event.handle) else panic("a handler's event is a real one"))
  if event.click_count == 0 {
    press(room else return)
  } else {
    press(@aimed_at else room else return, spot: Point(event.client_x, event.client_y))
  }
}

// Only a pointer's press has a `spot`, and only that can be repeated.
pub fn press(subject: Subject, spot: Point? = none) {
  match subject {
    :suspect(figure) => {
      verdict = sleuthing.pick(figure)
      if spot is some(at) {
        expect_repeat(Pick { spot: at, scroll: window.scroll_y, verdict })
      }
    }
    :pot(pot) => tracing.toggle_pin(pot)
    :girl(pot) => search.pick(pot)
  }
}

// Repeats

// A press repeats a pick if it comes this soon after, and within this many pixels.
const longest_pause = 500ms
const mouse_slip = 12.0
const finger_slip = 40.0

// A wrong figure counts each time, so long as it's still there to be pressed.
fn repeats(down: browser.PointerEvent, pick: Pick) -> Bool {
  slip = if down.pointer_type == "mouse" { mouse_slip } else { finger_slip }
  was_right = pick.verdict is some(:too_soon | :caught | :too_late)
  wait_for_repeat.running
    and (Point(down.client_x, down.client_y) - pick.spot).length() <= slip
    and (was_right or window.scroll_y != pick.scroll)
}

fn expect_repeat(pick: Pick) {
  @last_pick = pick
  @is_repeat = false
  wait_for_repeat()
}

action wait_for_repeat() {
  restart if running

  await sleep(longest_pause)
}

fn stop_if_repeat(event: Event) {
  if not @is_repeat { return }
  event.prevent_default()
  event.stop_propagation()
}

// A click that no pointer made has a count of 0. What follows it is no longer a repeat.
task stop_rest_of_repeat {
  run while @last_pick is not none

  window.on_touchstart(touch => stop_if_repeat(touch), capture: true, passive: false)
  window.on_pointerup(_ => wait_for_repeat(), capture: true)
  window.on_click(
    event => if event.detail > 0 { stop_if_repeat(event) } else { @last_pick = none },
    capture: true,
  )

  await sleep(forever)
}

// Whoever has moved the froth is aiming afresh.
task forget_pick {
  restart on player.time, player.seed

  @last_pick = none
}

// Who is under the pointer

fn is_on(event: Event, selector: Str) -> Bool {
  event.target?.as<Element>()?.closest(selector) is not none
}

// Each room has this as its `data-subject`.
pub fn Subject.key(self) -> Text { "{self}" }

fn room_of(event: Event) -> Subject? {
  key = try event.target?.as<Element>()?.get_attribute("data-subject")
  pressable().first_where(subject => subject.key() == key)
}

// The browser knows each shape that's drawn there, and gives them from front to back. One that
// can't be pressed is passed over.
fn drawn_at(x: F64, y: F64) -> Subject? {
  subjects = pressable()
  for shape in document.elements_from_point(x, y) {
    for subject in subjects {
      if shape.closest(drawing_of(subject)) is not none { return subject }
    }
  }

  none
}

fn pressable() -> List<Subject> {
  girls = List.filled_by(plots.count, pot => Subject.girl(pot))
  open = sleuthing.open else return girls + List.filled_by(plots.count, pot => Subject.pot(pot))
  girls + open.suspects(player.day).map(figure => Subject.suspect(figure))
}

// A selector for all of a subject's drawing. A load is part of its owner until it gets loose.
fn drawing_of(subject: Subject) -> Text {
  match subject {
    :girl(pot) => "{gathering_of(pot)} > .girl"
    :pot(pot) | :suspect(:pot(pot)) => "{gathering_of(pot)} > .hearth"
    :suspect(:bystander(pot)) => "[data-pot='{pot}'] > :is(.bystander, .load[data-state=carried])"
    :suspect(:animal(pot)) => "[data-pot='{pot}'] > .animal"
    :suspect(:astrologer) => "[data-pot='0'] > .person"
  }
}

fn gathering_of(pot: Pot) -> Text { "[data-family={player.day.household(pot).family.name}]" }
