import test_tabs { BrowserTab, css, wait }
import ./helpers {
  is_all_in_sight, is_following, is_within, open_following, picture, press_at, question, reply,
  scrub, spot_in, time_of, window,
}

with test_tabs

// Starts an inquiry at dawn, and picks its first answer without going back to catch her.
fn pick_the_egg_lady(width: Int, height: Int, is_touch: Bool) -> BrowserTab {
  tab = open_following(1, width, height, is_touch: is_touch)
  scrub(tab, 0)
  tab.click("Who started it?")
  wait(1s)
  if is_touch { tab.tap("The egg lady") } else { tab.click("The egg lady") }
  wait(1s)
  expect question(tab) == "Who distracted the Fernandos?"
  expect reply(tab) == "Yes, but catch them in the act. Go earlier."
  tab
}

test "in a short window, the picture, the timeline, the question and the reply are all in sight" {
  set_time_limit(120s)
  (width, height, is_touch) = each(
    (375, 553, true),
    (320, 480, true),
    (640, 480, false),
    (575, 400, false),
    (896, 500, false),
    (1093, 530, false),
  )

  expect is_all_in_sight(pick_the_egg_lady(width, height, is_touch), width, height)
}

test "in a window that's too small for them all, a pick brings its reply into sight" {
  set_time_limit(120s)
  (width, height) = each((450, 300), (320, 200))
  tab = pick_the_egg_lady(width, height, false)
  expect is_within(tab.bounding_box(css(".reply")), window(width, height))
}

// Each answer in morning 308's last chain, by its drawing, and the words that follow it.
const trail: List<(Text, Text)> = [
  ("[data-bystander=dancer] .person", "What upset the dancer?"),
  ("[data-animal=piglet]", "Whose milk drew the wild piglet?"),
  ("[data-family=herath] .hearth", "Who distracted the Heraths?"),
  ("[data-bystander=aunt] .person", "What upset the visiting aunt?"),
  ("[data-animal=goat]", "Whose milk drew the goat?"),
  ("[data-family=ratnayake] .hearth", "Who distracted the Ratnayakes?"),
  ("[data-bystander=headman] .person", "What upset the headman?"),
  ("[data-animal=monitor]", "Whose milk drew the monitor lizard?"),
  ("[data-family=perera] .hearth", "Who distracted the Pereras?"),
  ("[data-bystander=schoolboy] .person", "What upset the schoolboy?"),
  ("[data-animal=dog]", "Whose milk drew the dog?"),
  ("[data-family=bandara] .hearth", "Who distracted the Bandaras?"),
  ("[data-pot='0'] .person", ""),
]

test "on a phone, stepping back and touching the print solves a long chain, all in sight" {
  set_time_limit(400s)
  (width, height) = each((390, 800), (844, 390))
  tab = open_following(308, width, height)
  scrub(tab, 5400)
  tab.tap("Who started it?")
  wait(1s)
  for (drawing, next) in trail {
    while question(tab) != next {
      expect time_of(tab) > 0 and is_all_in_sight(tab, width, height)
      if is_within(tab.bounding_box(css(drawing)), picture(tab)) {
        press_at(tab, spot_in(tab, css(drawing)), is_touch: true)
        wait(1s)
        if question(tab) == next { break }
        expect reply(tab).ends_with("Go earlier.") and is_all_in_sight(tab, width, height)
      }

      tab.tap("Previous event")
    }
  }

  expect tab.is_visible("No wrong picks.") and is_all_in_sight(tab, width, height)
  expect is_following(tab)
}
