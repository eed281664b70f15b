import test_tabs { BrowserTab, css, wait }
import ./helpers { open_following, question, scrub }
import ./scene/point { Point }

with test_tabs

// Presses a spot of the window, whatever has been scrolled there.
fn press_at(tab: BrowserTab, spot: Point, is_touch: Bool) {
  page = tab.bounding_box(css("body"))
  if is_touch {
    tab.finger_down(css("body"), spot.x - page.x, spot.y - page.y)
    tab.finger_up()
  } else {
    tab.point_at(css("body"), spot.x - page.x, spot.y - page.y)
    tab.pointer_down()
    tab.pointer_up()
  }
}

fn press_twice(tab: BrowserTab, spot: Point, is_touch: Bool) {
  press_at(tab, spot, is_touch)
  wait(120ms)
  press_at(tab, spot, is_touch)
}

// A point of something's box, which is given as shares of its width and height.
fn spot_in(tab: BrowserTab, target: Str, across: F64 = 0.5, down: F64 = 0.5) -> Point {
  box = tab.bounding_box(target)
  Point(box.x + across * box.width, box.y + down * box.height)
}

fn is_following(tab: BrowserTab) -> Bool {
  tab.attribute("Follow closely", "aria-pressed") == "true"
}

test "pressing each answer twice solves an inquiry and goes on following, but the sky still zooms" {
  set_time_limit(120s)
  (width, height, is_touch) = each((1280, 800, false), (390, 800, true))
  tab = open_following(1, width, height, is_touch: is_touch)
  scrub(tab, 2800)
  tab.click("Who started it?")
  for (time, drawing, next) in [
    (2658, "[data-bystander=kite_flier] .person", "What upset the schoolboy?"),
    (2538, "[data-animal=piglet]", "Whose milk drew the wild piglet?"),
    (342, "[data-family=weerasinghe] .hearth", "Who distracted the Weerasinghes?"),
    (257, "[data-pot='0'] .person", ""),
  ] {
    scrub(tab, time)
    wait(1s)
    press_twice(tab, spot_in(tab, css(drawing)), is_touch)
    wait(1s)
    expect question(tab) == next and is_following(tab)
  }

  expect tab.is_visible("No wrong picks.") and tab.is_visible("Why the Gamages miss it")
  tab.click("Follow closely")
  wait(1s)
  before = tab.bounding_box(css(".layers")).width
  press_twice(tab, spot_in(tab, css(".layers"), down: 0.04), is_touch)
  wait(1s)
  expect tab.bounding_box(css(".layers")).width > 1.9 * before
}
