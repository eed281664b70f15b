import test_tabs { css, wait }
import ./helpers {
  find_her, is_within, open_following, open_still, pick_at, screens, scrub, time_of, window,
  witness,
}

with test_tabs

test "catching her in the act wins her print, and corrects the title" {
  tab = open_still()
  expect tab.texts(css("h1")) == ["Everyone Missed the Milk"]
  find_her(tab)
  expect tab.is_visible("Kumari saw it.")
    and tab.has_text(css(".prize p"), "At 7:15, while every other Gamage")
  expect tab.count(css(".prize .person")) == 4
    and tab.count(css(".prize .person[transform*='scale(-']")) == 3
  tab.click("Back to the village")
  expect tab.is_visible(css("h1 .seal")) and tab.count(css(".print .halo")) == 1
  expect tab.count(css("[data-family=gamage] .halo")) == 1
  scrub(tab, 0)
  tab.click("See her print")
  expect tab.count(css(".prize [data-milk=rising]")) == 1
}

test "a girl answers on the print, and once she's found, only she opens the prize, at any time" {
  set_time_limit(120s)
  tab = open_still()
  speech = css(".overlay .speech")
  for (time, words) in [
    (100, "It’s not ready yet!"),
    (5000, "Happy New Year!"),
    (2700, "I saw it! I saw it!"),
  ] {
    pick_at(tab, time, witness)
    expect tab.texts(speech) == [words]

    // Otherwise the next press would make a double one, and zoom in.
    wait(1s)
  }

  tab.click("Back to the village")
  pick_at(tab, 100, "Hiruni Weerasinghe")
  expect tab.texts(speech) == ["It’s not ready yet!"] and tab.count(css(".prize")) == 0
  expect tab.texts(css(".notice h2")) == ["You found her"]
  tab.click(witness)
  expect tab.is_visible("Kumari saw it.") and time_of(tab) == 100
}

test "on every screen, the prize opens with her print, its words and its buttons all in sight" {
  set_time_limit(180s)

  // The last is a phone on its side with the browser's bars showing.
  sizes = screens + [(667, 280)]
  (width, height) = sizes[each(0..sizes.size)]
  tab = open_following(1, width, height)
  find_her(tab)
  prize = tab.bounding_box(css(".prize"))
  expect is_within(prize, window(width, height))
  expect tab.bounding_boxes(css(".prize :is(svg, h2, p, button)")).all(box => is_within(box, prize))
  expect tab.bounding_box(css(".prize svg")).width > 200.0
}

test "in the smallest window, the prize opens at its top, and scrolling reaches both buttons" {
  tab = open_following(1, 320, 200, is_touch: false)
  find_her(tab)
  wait(1s)
  prize = tab.bounding_box(css(".prize"))
  expect is_within(prize, window(320, 200)) and tab.is_focused("Back to the village")
  expect is_within(tab.bounding_box(css(".prize h2")), prize)
  tab.scroll_by(css(".prize h2"), 0.0, 1000.0)
  wait(1s)
  expect tab.bounding_boxes(css(".prize button")).all(button => is_within(button, prize))
}

test "the prize doesn't scroll sideways in any small window" {
  set_time_limit(120s)
  tab = open_following(1, 390, 800, is_touch: false)
  find_her(tab)
  for height in [200, 214, 240, 280, 330] {
    for width in [320, 360, 480] {
      tab.resize(width, height)
      expect not tab.overflows_horizontally(css(".prize"))
    }
  }
}
