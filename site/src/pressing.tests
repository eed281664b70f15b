import test_tabs { BrowserTab, css, wait }
import ./helpers {
  framing, is_following, is_within, label_of, open_following, pick_at, picture, press_at, question,
  reply, scrub, spot_in, time_of,
}
import ./rules/morning { Morning }
import ./scene/point { Point }

with test_tabs

fn press_twice(tab: BrowserTab, spot: Point, is_touch: Bool) {
  press_at(tab, spot, is_touch)
  wait(120ms)
  press_at(tab, spot, is_touch)
}

test "pressing each answer twice solves an inquiry and goes on following, but the sky still zooms" {
  set_time_limit(120s)
  (width, height, is_touch) = each((1280, 800, false), (390, 800, true))
  tab = open_following(1, width, height, is_touch: is_touch)
  scrub(tab, 2800)
  tab.click("Who started it?")
  for (time, drawing, next) in [
    (2658, "[data-bystander=kite_flier] .person", "What upset the schoolboy?"),
    (2538, "[data-animal=piglet]", "Whose milk drew the wild piglet?"),
    (342, "[data-family=weerasinghe] .hearth", "Who distracted the Weerasinghes?"),
    (257, "[data-pot='0'] .person", ""),
  ] {
    scrub(tab, time)
    wait(1s)
    press_twice(tab, spot_in(tab, css(drawing)), is_touch)
    wait(1s)
    expect question(tab) == next and is_following(tab)
  }

  expect tab.is_visible("No wrong picks.") and tab.is_visible("Why the Gamages miss it")
  tab.click("Follow closely")
  wait(1s)
  before = tab.bounding_box(css(".layers")).width
  press_twice(tab, spot_in(tab, css(".layers"), down: 0.04), is_touch)
  wait(1s)
  expect tab.bounding_box(css(".layers")).width > 1.9 * before
}

// Each answer on the way back from a pot, with a moment at which it's in the act. A bystander is in
// mid-air then, with the animal that's the next answer underneath.
fn answers(day: Morning, pot: Int) -> List<(Figure, Int)> {
  spills_at = day.chain.spills_at(pot)
  cause = day.chain.cause(pot) else return [(Figure.astrologer, spills_at - 73)]
  [
    (Figure.bystander(pot), spills_at - 193),
    (Figure.animal(pot), spills_at - 193),
    (Figure.pot(cause), day.chain.spills_at(cause) + 12),
  ] + answers(day, cause)
}

// All that the page says and shows after each answer of an inquiry into the third pot. Each answer
// is pressed once at its middle, and then quickly again at each of `slips` from there.
fn looks(width: Int, height: Int, is_touch: Bool, slips: [Point]) -> List<(Text, List<F64>, F64)> {
  (tab, day) = (open_following(1, width, height, is_touch: is_touch), Morning(1))
  scrub(tab, day.chain.spills_at(2))
  tab.click("Who started it?")
  var seen = List<(Text, List<F64>, F64)>()
  for (figure, time) in answers(day, 2) {
    label = label_of(day, figure)
    scrub(tab, time)
    tab.hover(label)
    wait(1s)
    spot = spot_in(tab, label)
    press_at(tab, spot, is_touch)
    for slip in slips {
      wait(150ms)
      press_at(tab, spot + slip, is_touch)
    }

    // Otherwise a mouse that has slipped onto a pot of the timeline would show its tip.
    tab.point_at(css("body"), 2.0, 2.0 - tab.bounding_box(css("body")).y)
    wait(1s)
    seen.push((tab.screen(), framing(tab), picture(tab).y))
  }

  expect tab.is_visible("No wrong picks.")
  seen
}

// In the smallest window, the first press scrolls the timeline under the second.
test "quick presses on any right answer do just what one does, even if the hand slips" {
  set_time_limit(300s)
  (width, height, is_touch) =
    each((1280, 800, false), (844, 390, true), (320, 200, false), (320, 200, true))

  slip = if is_touch { 14.0 } else { 4.0 }
  once = looks(width, height, is_touch, [])
  expect looks(width, height, is_touch, [Point(0.0, slip)]) == once
  expect looks(width, height, is_touch, [Point {}, Point(slip, 0.0), Point {}]) == once
}

test "a mouse that slips farther between two presses on a right answer still doesn't zoom" {
  set_time_limit(120s)
  tab = open_following(1, 1280, 800, is_touch: false)
  scrub(tab, 800)
  tab.click("Who started it?")
  pick_at(tab, 650, "The drummer")
  scrub(tab, 500)
  wait(1s)
  spot = spot_in(tab, css("[data-animal=cat]"))
  press_at(tab, spot)
  press_at(tab, spot + Point(16.0, 0.0))
  wait(1s)
  expect question(tab) == "Whose milk drew the cat?" and is_following(tab)
}

test "a wrong figure counts each time that it's pressed, unless its reply has scrolled it away" {
  set_time_limit(120s)
  (width, height, tally) = each((1280, 800, "2 wrong picks."), (320, 200, "1 wrong pick."))
  tab = open_following(1, width, height, is_touch: false)
  scrub(tab, 342)
  tab.click("Who started it?")
  wait(1s)
  press_twice(tab, spot_in(tab, "The drummer"), false)
  wait(1s)
  expect reply(tab) == "Not the drummer." and time_of(tab) == 342
  pick_at(tab, 257, "The astrologer")
  expect tab.is_visible(tally)
}

// An inquiry into the Gamages, with the picture following.
fn follow_the_gamages() -> BrowserTab {
  tab = open_following(1, 1280, 800, is_touch: false)
  scrub(tab, 2800)
  tab.click("Who started it?")
  tab
}

test "two quick presses on the right figure too late get its reply, and aren't wrong picks" {
  set_time_limit(120s)
  tab = follow_the_gamages()
  before = framing(tab)
  press_twice(tab, spot_in(tab, "The schoolboy"), false)
  wait(1s)
  expect reply(tab) == "Yes, but catch them in the act. Go earlier."
  expect framing(tab) == before and is_following(tab)
  pick_at(tab, 2658, "The schoolboy")
  pick_at(tab, 2538, "The wild piglet")
  pick_at(tab, 342, "The Weerasinghes’ pot")
  pick_at(tab, 257, "The astrologer")
  expect tab.is_visible("No wrong picks.")
}

test "a second after a right answer, a press on the same spot counts" {
  set_time_limit(120s)
  tab = follow_the_gamages()
  scrub(tab, 2538)
  spot = spot_in(tab, "The schoolboy")
  for next in ["What upset the schoolboy?", "Whose milk drew the wild piglet?"] {
    press_at(tab, spot)
    wait(1s)
    expect question(tab) == next and is_following(tab)
  }
}

test "a load counts as its owner while it's carried, and as nobody once it's loose" {
  set_time_limit(120s)
  tab = follow_the_gamages()
  kite = css(".load [d^='M0-26 21-7']")
  for (time, answer) in [(2453, "Yes, but catch them in the act. Go later."), (2658, "")] {
    scrub(tab, time)
    expect is_within(tab.bounding_box(kite), picture(tab))
    press_at(tab, spot_in(tab, kite))
    wait(1s)
    expect reply(tab) == answer and question(tab) == "Who distracted the Gamages?"
  }
}
