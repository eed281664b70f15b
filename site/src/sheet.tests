import test_tabs { becomes_true, css, wait }
import ./helpers {
  buttons, is_all_in_sight, is_within, open_following, picture, reply, screens, scrub, time_of,
  window,
}

with test_tabs

test "a stop brings back a close-up that has been scrolled off the screen" {
  tab = open_following(1, 844, 390)
  scrub(tab, 2700)
  tab.hover("Another morning")
  expect picture(tab).y < -100.0
  tab.click(each("The Weerasinghes’ milk draws a wild piglet,", "Next event", "Previous event"))
  expect becomes_true(2s, () => is_within(picture(tab), window(844, 390)))
}

test "going to a girl's moment brings her back onto the screen" {
  tab = open_following(1, 844, 390)
  scrub(tab, 2600)
  tab.click("Kumari Gamage")
  tab.hover("Another morning")
  tab.click("Go to her moment")
  expect time_of(tab) == 2727
  expect becomes_true(2s, () => is_within(picture(tab), window(844, 390)))
}

// This goes by the buttons that it finds, so it covers one that's added later.
test "whichever button in the words moves the morning, the close-up is then on the screen" {
  set_time_limit(180s)
  ((width, height), is_tracing) = each(((320, 568), false), ((568, 320), true))
  tab = open_following(1, width, height)
  if is_tracing { tab.press_in("The Weerasinghes’ pot", "enter") }
  scrub(tab, 2600)
  tab.press_in("Kumari Gamage", "enter")

  var jumps = 0
  for label in tab.texts(css("aside button")) {
    if label.is_empty() { continue }
    scrub(tab, 2600)
    tab.press_in("Kumari Gamage", "enter")
    tab.hover("Another morning")
    tab.click(label)
    if time_of(tab) == 2600 { continue }
    jumps += 1
    expect becomes_true(2s, () => is_within(picture(tab), window(width, height)))
  }

  expect jumps >= 5
}

test "a stop doesn't scroll the page unless following is on" {
  tab = open_following(1, 844, 390)
  tab.click("Follow closely")
  tab.hover("Another morning")
  tab.click("who hurries over from next door")
  wait(2s)
  expect picture(tab).y < -100.0
}

test "on any screen, starting brings the picture, the timeline and a long reply into sight" {
  set_time_limit(120s)
  sizes = screens + [(800, 600)]
  (width, height) = sizes[each(0..sizes.size)]
  tab = open_following(1, width, height)
  tab.click("Follow closely")
  scrub(tab, 330)
  tab.hover("Another morning")
  tab.click("Who started it?")
  wait(1s)
  expect is_all_in_sight(tab, width, height) and tab.is_focused("The village")
  tab.press_in("The astrologer", "enter")
  expect reply(tab).ends_with("Go earlier.") and is_all_in_sight(tab, width, height)
  expect not buttons(tab).any(button => button.overlaps(picture(tab)))
}
