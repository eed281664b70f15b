import test_tabs { BrowserTab, css, open_blank_tab, open_tab, wait }
import ./helpers { open_still, pick_at, scrub, start_inquiry, time_of }

with test_tabs

test "the morning plays by itself, at a minute each second, until the froth is moved" {
  tab = open_tab("/")
  tab.set_frame_rate(5)
  wait(2.5s)
  expect tab.texts(css(".clock")) == ["6:32 a.m."]
  scrub(tab, 1800)
  wait(2s)
  expect tab.texts(css(".clock")) == ["7:00 a.m."] and tab.is_visible("Play")
}

test "it waits for Play if less motion is asked for" {
  tab = open_blank_tab()
  tab.set_reduced_motion(true)
  tab.visit("/")
  wait(2s)
  expect time_of(tab) == 0
}

test "playing stops at eight, and then Play starts over" {
  tab = open_still()
  scrub(tab, 5370)
  tab.click("Play")
  wait(2s)
  expect time_of(tab) == 5400
  tab.click("Play")
  wait(1s)
  expect 0 < time_of(tab) <= 60 and tab.is_visible("Pause")
}

test "the trough fills as far as the froth, and the pots behind it have boiled over" {
  tab = open_still()
  scrub(tab, 1350)
  expect tab.attribute(css(".poured"), "width") == "25.00%"

  // The first pot goes 330 seconds into the morning's 5,400.
  expect tab.attribute(css(".poured + .timeline-pot"), "x") == "6.11%"
  expect tab.count(css(".timeline-pot")) == 12 and tab.count(css(".timeline-pot .milk")) == 3
}

test "the arrow keys nudge the froth, and stop at the ends" {
  tab = open_still()
  tab.press_in("Time of morning", "left")
  expect time_of(tab) == 0
  tab.press_in("Time of morning", "right")
  expect time_of(tab) == 10
  scrub(tab, 5395)
  tab.press_in("Time of morning", "right")
  expect time_of(tab) == 5400
}

test "the froth stays under a pointer that drags it" {
  tab = open_still()
  trough = tab.bounding_box(css(".trough > svg"))
  inset = trough.x - tab.bounding_box("Time of morning").x
  tab.point_at("Time of morning", inset + trough.width * 0.75, 30.0)
  tab.pointer_down()
  expect (time_of(tab) - 4050).abs() < 15
  tab.point_at("Time of morning", inset + trough.width * 0.1, 30.0)
  tab.pointer_up()
  expect (time_of(tab) - 540).abs() < 15
}

fn spoken_at(tab: BrowserTab, time: Int) -> Text {
  scrub(tab, time)
  tab.attribute("Time of morning", "aria-valuetext") else panic("the slider has no words")
}

test "a screen reader gets a pot's label while its milk rises or pours, and otherwise the time" {
  tab = open_still()
  expect spoken_at(tab, 0) == "6:30 a.m." and spoken_at(tab, 5400) == "8:00 a.m."
  expect spoken_at(tab, 260) == "6:34 a.m.: the Weerasinghes, thanks to the astrologer"
  expect spoken_at(tab, 4676) == "7:47 a.m."
  expect spoken_at(tab, 4677) == "7:47 a.m.: the Fernandos, thanks to a peacock and the egg lady"
  expect spoken_at(tab, 4816) == "7:50 a.m.: the Fernandos, thanks to a peacock and the egg lady"
  expect spoken_at(tab, 4817) == "7:50 a.m."
}

test "an inquiry keeps its answers from a screen reader until they're caught, or it's given up" {
  set_time_limit(120s)
  tab = start_inquiry(5400)
  expect spoken_at(tab, 4759) == "7:49 a.m.: the Fernandos"
  pick_at(tab, 4674, "The egg lady")
  expect spoken_at(tab, 4759) == "7:49 a.m.: the Fernandos"
  pick_at(tab, 4554, "The peacock")
  expect spoken_at(tab, 4759) == "7:49 a.m.: the Fernandos, thanks to a peacock and the egg lady"
  expect spoken_at(tab, 330) == "6:35 a.m.: the Weerasinghes"
  tab.click("Give up")
  expect spoken_at(tab, 330) == "6:35 a.m.: the Weerasinghes, thanks to the astrologer"
}
