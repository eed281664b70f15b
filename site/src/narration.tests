import test_tabs { BrowserTab, becomes_true, css, wait }
import ./helpers {
  is_within, label_of, open_following, open_still, pick_at, scrub, start_inquiry, time_of, window,
}
import ./rules/inquiry { Figure }
import ./rules/morning { Morning }

with test_tabs

test "the sentence tells of the mishap that's going on, and is inked as far as it has got" {
  tab = open_still()
  scrub(tab, 600)
  expect tab.texts(css(".clause")) == [
    "The Weerasinghes’ milk draws a cat,",
    "which trips the drummer,",
    "whose drum rolls through the Sivalingams’ yard,",
    "and they turn to look just as their pot goes.",
  ]

  expect tab.count(css(".clause.inked")) == 2 and tab.is_visible("1 of 12 pots boiled over")
}

test "a press on a clause shows what it says" {
  tab = open_still()
  scrub(tab, 600)
  tab.click("The Weerasinghes’ milk draws a cat,")
  expect tab.attribute(css("[data-animal=cat]"), "data-state") == "alert"
  tab.click("which trips the drummer,")
  expect tab.attribute(css("[data-bystander=drummer]"), "data-state") == "fallen"
  tab.click("and they turn to look just as their pot goes.")
  expect tab.attribute(css("[data-family=sivalingam] .froth"), "data-milk") == "spilling"
  expect tab.is_visible("2 of 12 pots boiled over")
}

test "stepping back stops at the same 48 events as stepping on" {
  set_time_limit(120s)
  tab = open_still()
  var stops = List<Int>()
  while time_of(tab) < 5400 {
    stops.push(time_of(tab))
    tab.click("Next event")
  }

  expect stops.size == 1 + 48 and tab.is_visible("12 of 12 pots boiled over")
  expect tab.has_text(css(".sentence"), "The luck counts whether you see it or not")
  for stop in reverse stops {
    tab.click("Previous event")
    expect time_of(tab) == stop
  }
}

test "the story ends at 5017, and the last step goes on to eight and stays there" {
  tab = open_still()
  scrub(tab, 5016)
  expect tab.has_text(css(".sentence"), "the Fernandos’ yard")
  scrub(tab, 5017)
  expect tab.texts(css(".sentence"))[0].starts_with("The luck counts whether you see it or not")
  scrub(tab, 4759)
  for (button, time) in [("Next event", 5400), ("Next event", 5400), ("Previous event", 4759)] {
    tab.click(button)
    expect time_of(tab) == time
  }
}

const more = "More of the trace below"

test "a long trace shows that there's more until its end is in sight, and a short one doesn't" {
  set_time_limit(120s)
  tab = open_still()
  tab.resize(1366, 650)
  scrub(tab, 5400)
  tab.click("The Kandiahs’ pot")
  expect becomes_true(1s, () => tab.is_visible(more))
  tab.scroll_by(css(".sentences"), 0.0, 2000.0)
  expect becomes_true(1s, () => not tab.is_visible(more))
  tab.click("The Weerasinghes’ pot")
  expect tab.count(css(".step")) == 1 and not becomes_true(1s, () => tab.is_visible(more))
}

fn bottom_of(tab: BrowserTab, selector: Str) -> F64 {
  box = tab.bounding_box(css(selector))
  box.y + box.height
}

// Checks the sign against where the trace's last line is drawn, and returns whether it's showing.
fn check_sign(tab: BrowserTab, width: Int, height: Int) -> Bool {
  wait(1s)
  fold = min(bottom_of(tab, ".sentences"), F64(height))

  // A line has two pixels of padding below its words.
  is_cut_off = bottom_of(tab, ".sentences li:last-child .clause:last-child") - 2.0 > fold
  expect tab.is_visible(more) == is_cut_off
  if is_cut_off {
    expect is_within(tab.bounding_box(css(".more")), window(width, height))
  }

  is_cut_off
}

test "on any screen, the sign is in sight just when a trace's words run out of sight below" {
  set_time_limit(180s)
  (width, height) = each((320, 200), (390, 800), (844, 390), (820, 1180), (896, 500), (1366, 650))
  tab = open_following(1, width, height, is_touch: false)
  tab.press_in("The Kandiahs’ pot", "enter")
  expect check_sign(tab, width, height)

  // These go a little way, to the foot of the page, a little way back, and then to its head.
  for pixels in [90.0, 3000.0, 3000.0, -60.0, -3000.0] {
    tab.scroll_by(css(".sentences"), 0.0, pixels)
    _ = check_sign(tab, width, height)
  }
}

fn end_of_trace(tab: BrowserTab) -> F64 { bottom_of(tab, ".sentences li:last-child") }

test "pressing the sign scrolls on through the trace until the sign goes, and does nothing else" {
  set_time_limit(120s)
  tab = open_still()
  tab.resize(1366, 650)
  scrub(tab, 5400)
  tab.click("The Kandiahs’ pot")
  expect check_sign(tab, 1366, 650)

  // The second half of the last double click would land on the line that the sign was over.
  is_double = each(false, true)
  while check_sign(tab, 1366, 650) {
    before = end_of_trace(tab)
    if is_double { tab.double_click(css(".more")) } else { tab.click(css(".more")) }
    expect end_of_trace(tab) < before
    expect time_of(tab) == 5400 and tab.is_visible("Why the Kandiahs miss it")
  }
}

test "on a phone, the sign keeps off the timeline, and a tap or a swipe shows more of the trace" {
  set_time_limit(120s)
  (width, height) = each((390, 800), (844, 390), (320, 568))
  tab = open_following(1, width, height)
  scrub(tab, 2366)
  tab.tap("The Heraths’ pot")
  for (across, swipe) in [(0.02, 0.0), (0.98, 0.0), (0.5, 120.0)] {
    tab.scroll_by(css(".zoomable-frame"), 0.0, -3000.0)
    expect check_sign(tab, width, height)
    (sign, before) = (tab.bounding_box(css(".more")), end_of_trace(tab))
    expect not tab.bounding_boxes(css(".timeline, button:not(.clause, .more)"))
      .any(control => control.overlaps(sign))

    tab.finger_down(css(".more"), across * sign.width, 12.0)
    if swipe > 0.0 { tab.finger_move(css(".more"), across * sign.width, -swipe) }
    tab.finger_up()
    wait(1s)
    expect end_of_trace(tab) < before - 50.0
    expect time_of(tab) == 2366 and tab.is_visible("Play") and tab.is_visible("Stop tracing")
  }
}

test "the sign keeps up when it's the room for a trace that changes" {
  set_time_limit(120s)
  tab = open_still()
  tab.resize(1366, 650)
  tab.press_in("The Ratnayakes’ pot", "enter")
  expect not check_sign(tab, 1366, 650)
  tab.click("Hint")
  tab.click("Hint")
  expect check_sign(tab, 1366, 650)
  tab.resize(1366, 730)
  expect not check_sign(tab, 1366, 730)
}

test "beside the print, the sign keeps up as an inquiry's sentences are added" {
  set_time_limit(180s)
  tab = start_inquiry(5400)
  tab.resize(1366, 650)
  day = Morning(1)
  chain = day.chain.trace(11)
  var signs = List<Bool>()
  for i, pot in chain[..4] {
    cause = chain[i + 1]
    for (figure, time) in [
      (Figure.bystander(pot), day.chain.spills_at(pot) - 73),
      (Figure.animal(pot), day.chain.spills_at(pot) - 193),
      (Figure.pot(cause), day.chain.spills_at(cause) + 12),
    ] {
      pick_at(tab, time, label_of(day, figure))
    }

    signs.push(check_sign(tab, 1366, 650))
  }

  expect not signs[0] and signs[3]
  tab.scroll_by(css(".sentences"), 0.0, 2000.0)
  expect not check_sign(tab, 1366, 650)
}
