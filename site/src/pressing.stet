// Who a press on the print is for. The browser knows each shape that's drawn under the pointer, and
// which is in front, so it's asked.
import browser
import ./lens
import ./player
import ./repeats
import ./rules/chain { Pot }
import ./rules/inquiry { Figure }
import ./rules/plots
import ./search
import ./sleuthing
import ./tracing

pub type Subject = suspect(Figure) | pot(Pot) | girl(Pot)

// Whose drawing the pointer last went down on. By the click, the morning may have played on, and a
// browser may have moved a tap to the nearest room.
var aimed_at: Subject? = none

pub fn aim(event: PointerEvent) {
  @aimed_at = drawn_at(event.client_x, event.client_y)
  if @aimed_at is some(:suspect(_)) { lens.hold_zoom() }
}

// A click that no pointer made has no place, and is for whatever it was sent to.
pub fn seen_by(click: PointerEvent) -> Subject? {
  if click.click_count > 0 { @aimed_at } else { none }
}

// A key has no `click`.
pub fn press(subject: Subject, click: PointerEvent? = none) {
  match subject {
    :suspect(figure) => {
      is_right = sleuthing.pick(figure)
      if click is some(event) and event.click_count > 0 { repeats.expect_after(event, is_right) }
    }
    :pot(pot) => tracing.toggle_pin(pot)
    :girl(pot) => search.pick(pot)
  }
}

// The shapes come from front to back. One that can't be pressed is passed over.
fn drawn_at(x: F64, y: F64) -> Subject? {
  subjects = pressable()
  for shape in document.elements_from_point(x, y) {
    for subject in subjects {
      if shape.closest(drawing_of(subject)) is not none { return subject }
    }
  }

  none
}

fn pressable() -> List<Subject> {
  girls = List.filled_by(plots.count, pot => Subject.girl(pot))
  open = sleuthing.open else return girls + List.filled_by(plots.count, pot => Subject.pot(pot))
  girls + open.suspects(player.day).map(figure => Subject.suspect(figure))
}

// A selector for all of a subject's drawing. A load is part of its owner until it gets loose.
fn drawing_of(subject: Subject) -> Text {
  match subject {
    :girl(pot) => "{gathering_of(pot)} > :nth-last-child(1 of .person)"
    :pot(pot) | :suspect(:pot(pot)) => "{gathering_of(pot)} > .hearth"
    :suspect(:bystander(pot)) => "[data-pot='{pot}'] > :is(.bystander, .load[data-state=carried])"
    :suspect(:animal(pot)) => "[data-pot='{pot}'] > .animal"
    :suspect(:astrologer) => "[data-pot='0'] > .person"
  }
}

fn gathering_of(pot: Pot) -> Text { "[data-family={player.day.household(pot).family.name}]" }
