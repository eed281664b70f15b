import test_tabs { BoundingBox, BrowserTab, css, open_tab, role, wait }
import ./helpers { is_within, open_following, open_still, scrub, time_of, window }
import ./rules/morning { Morning }

with test_tabs

const weerasinghes = "6:35 a.m.: the Weerasinghes, thanks to the astrologer"
const sivalingams = "6:42 a.m.: the Sivalingams, thanks to a cat and the drummer"
const pereras = "7:29 a.m.: the Pereras, thanks to a monitor lizard and somebody’s uncle"
const fernandos = "7:49 a.m.: the Fernandos, thanks to a peacock and the egg lady"

// This goes by the drawing, and not by the room that the page allows for it.
fn drawn(tab: BrowserTab, pot: Int) -> BoundingBox {
  tab.bounding_boxes(css(".timeline-pot .orange"))[pot]
}

fn middle_of(tab: BrowserTab, pot: Int) -> Point {
  (box, slider) = (drawn(tab, pot), tab.bounding_box("Time of morning"))
  Point(box.x + box.width / 2.0 - slider.x, box.y + box.height / 2.0 - slider.y)
}

// Every tip that's showing, whether it's a pot's or a button's.
fn tips(tab: BrowserTab) -> List<Text> { tab.texts(role(:tooltip)) }

fn tips_at(tab: BrowserTab, spot: Point) -> List<Text> {
  tab.point_at("Time of morning", spot.x, spot.y)
  tips(tab)
}

fn tips_on(tab: BrowserTab, pot: Int) -> List<Text> { tips_at(tab, middle_of(tab, pot)) }

test "a pot has the same tip before and after it goes, and the froth stays where it is" {
  set_time_limit(120s)
  tab = open_still()
  for time in [0, 5400] {
    scrub(tab, time)
    expect [0, 1, 11].flat_map(pot => tips_on(tab, pot)) == [weerasinghes, sivalingams, fernandos]
    expect time_of(tab) == time
  }
}

test "tips show while the morning plays, and go when the pointer leaves the pot" {
  set_time_limit(120s)
  tab = open_tab("/")
  tab.set_frame_rate(5)
  expect tips_on(tab, 5) == ["7:09 a.m.: the Heraths, thanks to a dog and a visiting aunt"]
  expect tips_at(tab, middle_of(tab, 5).toward(middle_of(tab, 6), 0.5)) == []
  expect tips_on(tab, 8) == [pereras]
  before = time_of(tab)
  wait(1s)
  expect time_of(tab) > before and tab.is_visible("Pause") and tips(tab) == [pereras]
  for step in [Point(15.0, 0.0), Point(-15.0, 0.0), Point(0.0, 14.0), Point(0.0, -22.0)] {
    expect tips_at(tab, middle_of(tab, 8) + step * 0.8) == [pereras]
    expect tips_at(tab, middle_of(tab, 8) + step * 1.1) == []
  }

  expect tips_on(tab, 8) == [pereras]
  tab.hover(css("h1"))
  expect tips(tab) == []
}

// Who's named in the story's sentence about the last pot, put as a label puts them.
fn last_in_the_story(tab: BrowserTab) -> Text {
  day = Morning(tab.address().cut('=').1?.to_int() else panic("the address has no seed"))
  (family, mishap) = (day.household(11).family, day.mishap(11) else panic("it has a mishap"))
  scrub(tab, day.chain.spills_at(11))
  for name in [family.surname, mishap.animal.called, mishap.bystander.called] {
    expect tab.has_text(css(".sentence"), name)
  }

  "{tab.texts(css(".clock"))[0]}: the {family.surname}s, "
    + "thanks to {mishap.animal.called} and {mishap.bystander.called}"
}

test "the tips are for the morning that's on the page" {
  set_time_limit(120s)
  tab = open_still("/?seed=308")
  expect tips_on(tab, 6) == ["7:15 a.m.: the Pereras, thanks to a dog and a schoolboy"]
  expect tips_on(tab, 11) == ["7:49 a.m.: the Liyanages, thanks to a wild piglet and the dancer"]

  // The key leaves the pointer on the pot.
  if each(true, false) {
    tab.press_in("Another morning", "enter")
  } else {
    tab.click("Another morning")
    _ = tips_on(tab, 11)
  }

  expect tab.address() != "/?seed=308" and tips(tab) == [last_in_the_story(tab)]
}

test "pointing leaves a trace alone, and a press on a pot moves the froth to the pointer" {
  set_time_limit(120s)
  tab = open_still()
  scrub(tab, 5400)
  tab.click("The Kandiahs’ pot")
  expect tips_on(tab, 11) == [fernandos] and time_of(tab) == 5400
  expect tab.is_visible("Why the Kandiahs miss it") and tab.count(css(".step")) == 7
  tab.pointer_down()
  tab.pointer_up()
  expect (time_of(tab) - 4747).abs() < 15 and tab.count(css(".step")) == 7
}

test "the keys work as ever while a tip shows, and Tab goes from the timeline to the story" {
  set_time_limit(120s)
  tab = open_still()
  tab.click("The Kandiahs’ pot")
  tab.focus("Time of morning")
  expect tips_on(tab, 11) == [fernandos]
  tab.press("right")
  tab.press("escape")
  expect time_of(tab) == 10 and tab.count(css(".step")) == 0
  tab.press("tab")
  expect tab.is_focused("The first steam of the year alerts the astrologer,")
}

test "where two pots overlap, the tip is for the one whose middle is nearer" {
  set_time_limit(120s)
  tab = open_still()
  tab.resize(576, 800)
  expect drawn(tab, 0).overlaps(drawn(tab, 1))
  halfway = middle_of(tab, 0).toward(middle_of(tab, 1), 0.5)
  expect tips_at(tab, halfway - Point(1.0, 0.0)) == [weerasinghes]
  expect tips_at(tab, halfway + Point(1.0, 0.0)) == [sivalingams]
}

test "a tip goes if its pot moves away from a pointer that's at rest" {
  set_time_limit(120s)
  tab = open_still()
  expect tips_on(tab, 11) == [fernandos]
  tab.resize(1305, 800)
  wait(1s)
  expect tips(tab) == []
}

test "it goes too if another morning moves its pot away" {
  set_time_limit(120s)
  tab = open_still()
  before = List.filled_by(12, pot => middle_of(tab, pot))
  tab.click("Another morning")
  shifts = List.filled_by(12, pot => middle_of(tab, pot).x - before[pot].x)
  pot = shifts.find_where(shift => shift.abs() > 2.5) else panic("no pot has moved far")
  leading_edge = Point(if shifts[pot] > 0.0 { 13.0 } else { -13.0 }, 0.0)
  expect tips_at(tab, middle_of(tab, pot) + leading_edge).size == 1
  tab.back()
  wait(1s)
  expect tab.is_visible("Morning no. 1") and tips(tab) == []
}

test "a finger moves the froth, and gets no tip" {
  set_time_limit(120s)
  (width, height) = each((390, 800), (844, 390))
  tab = open_following(1, width, height)
  for pot in [0, 8, 11] {
    spot = middle_of(tab, pot)
    tab.finger_down("Time of morning", spot.x, spot.y)
    tab.finger_move("Time of morning", spot.x + 1.0, spot.y)
    wait(1s)
    expect tips(tab) == []
    tab.finger_up()
    expect tips(tab) == [] and (time_of(tab) - Morning(1).chain.spills_at(pot)).abs() < 40
  }
}

test "in an inquiry, a tip only names those who have been caught" {
  set_time_limit(120s)
  tab = helpers.start_inquiry(5400)
  expect [0, 8, 11].flat_map(pot => tips_on(tab, pot))
    == ["6:35 a.m.: the Weerasinghes", "7:29 a.m.: the Pereras", "7:49 a.m.: the Fernandos"]
  helpers.pick_at(tab, 4674, "The egg lady")
  helpers.pick_at(tab, 4554, "The peacock")
  expect tips_on(tab, 11) == [fernandos] and tips_on(tab, 8) == ["7:29 a.m.: the Pereras"]
  tab.press_in("Give up", "enter")
  expect tips(tab) == [pereras]
}

test "a button's tip gives way to a pot's, whichever came first" {
  set_time_limit(120s)
  tab = open_still()
  tab.press("tab")
  wait(1s)
  expect tips(tab) == ["Next event L"]
  expect tips_on(tab, 11) == [fernandos]
  tab.press("shift+tab")
  wait(1s)
  expect tab.is_focused("Play") and tips(tab) == [fernandos]
  tab.hover("Previous event")
  wait(1s)
  expect tips(tab) == ["Previous event J"]
}

fn check_place(tab: BrowserTab, pot: Int, width: Int, height: Int) {
  expect tips_on(tab, pot).size == 1
  (tip, box) = (tab.bounding_box(role(:tooltip)), drawn(tab, pot))
  expect is_within(tip, window(width, height)) and not tab.overflows_horizontally(css("html"))
  expect not tab.overflows_horizontally(role(:tooltip))

  // It's just above the pot or just below it.
  expect tip.x <= box.x and box.x + box.width <= tip.x + tip.width and not tip.overlaps(box)
  expect max(box.y - tip.y - tip.height, tip.y - box.y - box.height) < 12.0
}

test "a tip is close to its pot and wholly in the window, and nothing scrolls sideways" {
  set_time_limit(180s)
  (width, height) = each((390, 800), (844, 390), (320, 200), (1280, 800))
  tab = open_following(1, width, height, is_touch: false)
  tab.hover("Time of morning")
  for pot in [0, 8, 11] { check_place(tab, pot, width, height) }
}

test "a tip goes below its pot when the timeline is at the top of the window" {
  set_time_limit(120s)
  tab = open_following(1, 320, 200, is_touch: false)
  tab.scroll_by("Time of morning", 0.0, 0.0)
  tab.scroll_by("Time of morning", 0.0, tab.bounding_box("Time of morning").y)
  wait(1s)
  check_place(tab, 8, 320, 200)
  expect tab.bounding_box(role(:tooltip)).y > drawn(tab, 8).y
}

test "in an inquiry, no tip lies over the picture or the question" {
  set_time_limit(180s)
  (width, height) = each(
    (320, 480),
    (320, 568),
    (390, 800),
    (560, 480),
    (568, 320),
    (844, 390),
    (800, 600),
    (1366, 640),
  )
  tab = open_following(1, width, height, is_touch: false)

  // The ninth pot has a long label, once its culprits are caught.
  scrub(tab, 3600)
  tab.click("Who started it?")
  scrub(tab, 3400)
  tab.press_in("Somebody’s uncle", "enter")
  scrub(tab, 3300)
  tab.press_in("The monitor lizard", "enter")
  wait(1s)
  expect tips_on(tab, 8) == [pereras]
  for pot in [0, 8, 11] {
    check_place(tab, pot, width, height)
    tip = tab.bounding_box(role(:tooltip))
    expect not tab.bounding_boxes(css(".zoomable-frame, .inquiry")).any(part => part.overlaps(tip))
  }
}
