import test_tabs { BrowserTab, css, wait }
import ./helpers {
  framing, gathering, hearth_of, is_following, is_within, label_of, notice, open_following,
  open_still, pick_at, picture, place_of, press_at, question, reply, scrub, shows, spot_in, spot_of,
  start_inquiry, time_of,
}
import ./rules/morning { Morning }
import ./scene/point { Point }

with test_tabs

fn press_twice(tab: BrowserTab, spot: Point, is_touch: Bool) {
  press_at(tab, spot, is_touch)
  wait(120ms)
  press_at(tab, spot, is_touch)
}

// An inquiry into the Gamages, with the picture following.
fn follow_the_gamages() -> BrowserTab {
  tab = open_following(1, 1280, 800, is_touch: false)
  scrub(tab, 2800)
  tab.click("Who started it?")
  tab
}

// Whether it counts

test "pressing each answer twice solves an inquiry and goes on following, but the sky still zooms" {
  set_time_limit(120s)
  (width, height, is_touch) = each((1280, 800, false), (390, 800, true))
  tab = open_following(1, width, height, is_touch: is_touch)
  scrub(tab, 2800)
  tab.click("Who started it?")
  for (time, drawing, next) in [
    (2658, "[data-bystander=schoolboy] .person", "What upset the schoolboy?"),
    (2538, "[data-animal=piglet]", "Whose milk drew the wild piglet?"),
    (342, "[data-family=weerasinghe] .hearth", "Who distracted the Weerasinghes?"),
    (257, "[data-pot='0'] .person", ""),
  ] {
    scrub(tab, time)
    wait(1s)
    press_twice(tab, spot_in(tab, css(drawing)), is_touch)
    wait(1s)
    expect question(tab) == next and is_following(tab)
  }

  expect tab.is_visible("No wrong picks.") and tab.is_visible("Why the Gamages miss it")
  tab.click("Follow closely")
  wait(1s)
  before = tab.bounding_box(css(".layers")).width
  press_twice(tab, spot_in(tab, css(".layers"), down: 0.04), is_touch)
  wait(1s)
  expect tab.bounding_box(css(".layers")).width > 1.9 * before
}

// Each answer on the way back from a pot, with a moment at which it's in the act. A bystander is in
// mid-air then, with the animal that's the next answer underneath.
fn answers(day: Morning, pot: Int) -> List<(Figure, Int)> {
  spills_at = day.chain.spills_at(pot)
  cause = day.chain.cause(pot) else return [(Figure.astrologer, spills_at - 73)]
  [
    (Figure.bystander(pot), spills_at - 193),
    (Figure.animal(pot), spills_at - 193),
    (Figure.pot(cause), day.chain.spills_at(cause) + 12),
  ] + answers(day, cause)
}

// All that the page says and shows after each answer of an inquiry into the third pot. Each answer
// is pressed once at its middle, and then quickly again at each of `slips` from there.
fn looks(width: Int, height: Int, is_touch: Bool, slips: [Point]) -> List<(Text, List<F64>, F64)> {
  (tab, day) = (open_following(1, width, height, is_touch: is_touch), Morning(1))
  scrub(tab, day.chain.spills_at(2))
  tab.click("Who started it?")
  var seen = List<(Text, List<F64>, F64)>()
  for (figure, time) in answers(day, 2) {
    label = label_of(day, figure)
    scrub(tab, time)
    tab.hover(label)
    wait(1s)
    spot = spot_in(tab, label)
    press_at(tab, spot, is_touch)
    for slip in slips {
      wait(150ms)
      press_at(tab, spot + slip, is_touch)
    }

    // Otherwise a mouse that has slipped onto a pot of the timeline would show its tip.
    tab.point_at(css("body"), 2.0, 2.0 - tab.bounding_box(css("body")).y)
    wait(1s)
    seen.push((tab.screen(), framing(tab), picture(tab).y))
  }

  expect tab.is_visible("No wrong picks.")
  seen
}

// In the smallest window, the first press scrolls the timeline under the second.
test "quick presses on any right answer do just what one does, even if the hand slips" {
  set_time_limit(300s)
  (width, height, is_touch) =
    each((1280, 800, false), (844, 390, true), (320, 200, false), (320, 200, true))

  slip = if is_touch { 14.0 } else { 4.0 }
  once = looks(width, height, is_touch, [])
  expect looks(width, height, is_touch, [Point(0.0, slip)]) == once
  expect looks(width, height, is_touch, [Point {}, Point(slip, 0.0), Point {}]) == once
}

test "a wrong figure counts each time that it's pressed, unless its reply has scrolled it away" {
  set_time_limit(120s)
  (width, height, tally) = each((1280, 800, "2 wrong picks."), (320, 200, "1 wrong pick."))
  tab = open_following(1, width, height, is_touch: false)
  scrub(tab, 342)
  tab.click("Who started it?")
  wait(1s)
  press_twice(tab, spot_in(tab, "The drummer"), false)
  wait(1s)
  expect reply(tab) == "Not the drummer." and time_of(tab) == 342
  pick_at(tab, 257, "The astrologer")
  expect tab.is_visible(tally)
}

test "two quick presses on the right figure too late get its reply, and aren't wrong picks" {
  set_time_limit(120s)
  tab = follow_the_gamages()
  before = framing(tab)
  press_twice(tab, spot_in(tab, "The schoolboy"), false)
  wait(1s)
  expect reply(tab) == "Yes, but catch them in the act. Go earlier."
  expect framing(tab) == before and is_following(tab)
  pick_at(tab, 2658, "The schoolboy")
  pick_at(tab, 2538, "The wild piglet")
  pick_at(tab, 342, "The Weerasinghes’ pot")
  pick_at(tab, 257, "The astrologer")
  expect tab.is_visible("No wrong picks.")
}

test "a second after a right answer, a press on the same spot counts" {
  set_time_limit(120s)
  tab = follow_the_gamages()
  scrub(tab, 2538)
  spot = spot_in(tab, "The schoolboy")
  for next in ["What upset the schoolboy?", "Whose milk drew the wild piglet?"] {
    press_at(tab, spot)
    wait(1s)
    expect question(tab) == next and is_following(tab)
  }
}

// Who it's for. test/press.mjs also tries the pixels of every figure.

test "a press on any girl's face picks her, and one on any pot traces it" {
  set_time_limit(120s)
  (tab, day) = (open_still("/?seed=308"), Morning(308))
  for pot in 0..12 {
    family = day.household(pot).family
    face = place_of(tab, "{gathering(day, pot)} .girl") - Point(0.0, 60.0)
    press_at(tab, spot_of(tab, face))
    expect notice(tab).starts_with("It’s too soon to tell about {family.girl}.")
    press_at(tab, spot_of(tab, hearth_of(tab, day, pot) - Point(0.0, 35.0)))
    expect tab.texts(css(".narration h2")) == ["Why the {family.surname}s miss it"]
  }
}

test "a pot can be pressed from close up" {
  tab = open_still()
  tab.click("Follow closely")
  expect shows(tab, "[data-family=weerasinghe] .hearth")
  tab.click("The Weerasinghes’ pot")
  expect tab.is_visible("Stop tracing")
}

test "a peacock's tail is the peacock's, though a piglet is asleep behind it" {
  tab = start_inquiry(1200, seed: 11)
  tab.press("j")
  tab.click("The schoolboy")
  scrub(tab, 873)
  press_at(tab, spot_in(tab, css("[data-animal=piglet] [d^='M-4-7-5-18']"), 0.5, 0.6))
  wait(1s)
  expect reply(tab) == "Not the wild piglet."
  press_at(tab, spot_in(tab, css("[data-animal=peacock] .green"), 0.15, 0.7))
  wait(1s)
  expect question(tab) == "Whose milk drew the peacock?"
}

test "so is the tip of a mongoose's tail the mongoose's" {
  tab = start_inquiry(1600)
  tab.press("j")
  tab.click("The balloon seller")
  scrub(tab, 1274)
  press_at(tab, spot_in(tab, css("[data-animal=mongoose] [d^='M-46-22Q']"), 0.92, 0.15))
  wait(1s)
  expect question(tab) == "Whose milk drew the mongoose?"
}

test "a postman who tumbles in front of a girl takes a press on his face, and she one on her dress" {
  tab = start_inquiry(2400, seed: 8)
  scrub(tab, 2176)
  press_at(tab, spot_in(tab, css("[data-family=fernando] .girl [d^='M-7-2H7L17']"), 0.5, 0.5))
  wait(1s)
  expect tab.has_text(css(".notice"), "It’s too late to tell about Dilini.")
  press_at(tab, spot_in(tab, css("[data-bystander=postman] .tan"), 0.6, 0.15))
  wait(1s)
  expect question(tab) == "What upset the postman?"
}

test "a load counts as its owner while it's carried, and as nobody once it's loose" {
  set_time_limit(120s)
  tab = follow_the_gamages()
  kite = css(".load [d^='M0-26 21-7']")
  for (time, answer) in [(2453, "Yes, but catch them in the act. Go later."), (2658, "")] {
    scrub(tab, time)
    expect is_within(tab.bounding_box(kite), picture(tab))
    press_at(tab, spot_in(tab, kite))
    wait(1s)
    expect reply(tab) == answer and question(tab) == "Who distracted the Gamages?"
  }
}

// Whether it may zoom

test "two quick picks in one place don't zoom, or end following" {
  set_time_limit(120s)
  (follows, is_touch) = each((true, true), (true, false), (false, false))
  tab = open_following(1, 1280, 800, is_touch: is_touch)
  if not follows { tab.click("Follow closely") }
  scrub(tab, 2800)
  tab.click("Who started it?")
  scrub(tab, 2538)
  wait(1s)
  before = framing(tab)
  for figure in ["The schoolboy", "The wild piglet"] {
    if is_touch { tab.tap(figure) } else { tab.click(figure) }
  }

  // Stet drops the second half of a double tap if it lands on a control that the first put there.
  wait(1s)
  expect question(tab)
    == if is_touch { "What upset the schoolboy?" } else { "Whose milk drew the wild piglet?" }
  expect framing(tab) == before
  expect is_following(tab) == follows
}

test "a mouse that slips farther between two presses on a right answer still doesn't zoom" {
  set_time_limit(120s)
  tab = open_following(1, 1280, 800, is_touch: false)
  scrub(tab, 800)
  tab.click("Who started it?")
  pick_at(tab, 650, "The drummer")
  scrub(tab, 500)
  wait(1s)
  spot = spot_in(tab, css("[data-animal=cat]"))
  press_at(tab, spot)
  press_at(tab, spot + Point(16.0, 0.0))
  wait(1s)
  expect question(tab) == "Whose milk drew the cat?" and is_following(tab)
}

test "a drag that begins on a suspect moves the picture, and picks nobody" {
  tab = open_following(1, 390, 800)
  tab.click("Who started it?")
  before = framing(tab)

  // One begins in a corner of her room, and the other on her drawing.
  if each(true, false) { tab.point_at("The egg lady", 5.0, 5.0) } else { tab.hover("The egg lady") }
  tab.pointer_down()
  tab.point_at(css(".zoomable-frame"), 340.0, 60.0)
  tab.pointer_up()
  expect framing(tab) != before and reply(tab) == ""
}

test "a pinch with one finger resting on a suspect zooms, and picks nobody" {
  tab = open_following(1, 390, 800)
  tab.click("Who started it?")
  before = framing(tab)
  tab.finger_down("The egg lady", 5.0, 5.0)
  tab.finger_down(css(".zoomable-frame"), 180.0, 150.0, finger: 2)
  tab.finger_move(css(".zoomable-frame"), 120.0, 90.0, finger: 2)
  tab.finger_up()
  tab.finger_up(finger: 2)
  wait(1s)
  expect framing(tab)[2] > before[2] and reply(tab) == ""
}
