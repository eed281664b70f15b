import test_tabs { BrowserTab, css }
import ./helpers { open_still, question, scrub, start_inquiry, time_of }

with test_tabs

test "starting lets go of a trace, and pauses where the last family's last line stops" {
  tab = open_still()
  scrub(tab, 5400)
  tab.click("The Kandiahs’ pot")
  expect tab.count(css(".thread")) == 7
  tab.click("Who started it?")
  expect tab.count(css(".thread, .veil, .medal, .traced, .clause")) == 0
  expect time_of(tab) == 4759 and tab.texts(css(".clock")) == ["7:49 a.m."]
  expect tab.is_visible("Play") and question(tab) == "Who distracted the Fernandos?"
}

test "an inquiry is into the morning's last family until a pot has gone, and stops the playing" {
  (from, time, family) =
    each((0, 4759, "Fernandos"), (329, 4759, "Fernandos"), (330, 342, "Weerasinghes"))

  tab = open_still()
  scrub(tab, from)
  tab.click("Play")
  tab.click("Who started it?")
  expect time_of(tab) == time and tab.is_visible("Play")
  expect question(tab) == "Who distracted the {family}?"
}

fn names_an_answer(tab: BrowserTab) -> Bool {
  ["egg lady", "peacock", "Bandaras"].any(answer => tab.has_text(css("main"), answer))
}

test "no words name the Fernandos' causes, at any time of the morning" {
  set_time_limit(120s)
  tab = open_still()
  scrub(tab, 4759)
  expect names_an_answer(tab)
  tab.click("Who started it?")
  for time in 0..=5400 by 200 {
    scrub(tab, time)
    expect not names_an_answer(tab) and question(tab) == "Who distracted the Fernandos?"
  }
}

test "pointing at a pot or pressing it traces nothing" {
  tab = start_inquiry(5400)
  pot = helpers.place_of(tab, "[data-family=fernando] .hearth")
  tab.point_at(css(".overlay"), pot.x, pot.y - 35.0)
  expect tab.count(css(".thread, .veil, .clause")) == 0
  tab.pointer_down()
  tab.pointer_up()
  expect tab.count(css(".thread, .veil, .clause")) == 0
}

test "giving up keeps the whole trace, and Escape doesn't give up" {
  tab = start_inquiry(5400)
  tab.press("escape")
  expect question(tab) == "Who distracted the Fernandos?"
  tab.click("Give up")
  expect tab.count(css(".step")) == 8 and tab.is_visible("Why the Fernandos miss it")
  expect tab.attribute("The Fernandos’ pot", "aria-pressed") == "true" and question(tab) == ""
}

test "another morning or a reload forgets an inquiry" {
  tab = start_inquiry(5400)
  if each(true, false) { tab.click("Another morning") } else { tab.reload() }
  expect question(tab) == "" and tab.is_visible("0 of 12 pots boiled over")
  tab.click("The Silvas’ pot")
  expect tab.is_visible("Why the Silvas miss it")
}

test "going back to a morning doesn't bring its inquiry back" {
  tab = start_inquiry(5400)
  tab.click("Another morning")
  tab.back()
  expect tab.is_visible("Morning no. 1") and question(tab) == ""
}
