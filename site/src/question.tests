import test_tabs { BrowserTab, css, wait }
import ./helpers { is_all_in_sight, is_within, open_following, question, reply, scrub, window }

with test_tabs

// Starts an inquiry at dawn, and picks its first answer without going back to catch her.
fn pick_the_egg_lady(width: Int, height: Int, is_touch: Bool) -> BrowserTab {
  tab = open_following(1, width, height, is_touch: is_touch)
  scrub(tab, 0)
  tab.click("Who started it?")
  wait(1s)
  if is_touch { tab.tap("The egg lady") } else { tab.click("The egg lady") }
  wait(1s)
  expect question(tab) == "Who distracted the Fernandos?"
  expect reply(tab) == "Yes, but catch them in the act. Go earlier."
  tab
}

test "in a short window, the picture, the timeline, the question and the reply are all in sight" {
  set_time_limit(120s)
  (width, height, is_touch) = each(
    (375, 553, true),
    (320, 480, true),
    (640, 480, false),
    (575, 400, false),
    (896, 500, false),
    (1093, 530, false),
  )

  expect is_all_in_sight(pick_the_egg_lady(width, height, is_touch), width, height)
}

test "in a window that's too small for them all, a pick brings its reply into sight" {
  set_time_limit(120s)
  (width, height) = each((450, 300), (320, 200))
  tab = pick_the_egg_lady(width, height, false)
  expect is_within(tab.bounding_box(css(".reply")), window(width, height))
}
