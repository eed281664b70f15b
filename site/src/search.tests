import test_tabs { BrowserTab, css, wait }
import ./helpers {
  gathering, hearth_of, open_still, pick_at, place_of, press_at, scrub, spot_of, time_of,
}
import ./rules/morning { Morning }
import ./scene/point { Point }

with test_tabs

// In the first morning she's Kumari Gamage, of the middle row, whose pot spills at 7:15.
const witness = "Kumari Gamage"
const her_moment = 2700

fn find_her(tab: BrowserTab) {
  scrub(tab, her_moment)
  tab.click(witness)
}

fn notice(tab: BrowserTab) -> Text { tab.texts(css(".notice p")).join("") }

test "catching her in the act wins her print, and corrects the title" {
  tab = open_still()
  expect tab.texts(css("h1")) == ["Everyone Missed the Milk"]
  find_her(tab)
  expect tab.is_visible("Kumari saw it.")
    and tab.has_text(css(".prize p"), "At 7:15, while every other Gamage")
  expect tab.count(css(".prize .person")) == 4
    and tab.count(css(".prize .person[transform*='scale(-']")) == 3
  tab.click("Back to the village")
  expect tab.is_visible(css("h1 .seal")) and tab.count(css(".print .halo")) == 1
  expect tab.count(css("[data-family=gamage] .halo")) == 1
  scrub(tab, 0)
  tab.click("See her print")
  expect tab.count(css(".prize [data-milk=rising]")) == 1
}

test "a girl who has turned round isn't the one, and her answer goes when time moves" {
  tab = open_still()
  scrub(tab, 300)
  tab.click("Hiruni Weerasinghe")
  expect notice(tab) == "It isn’t Hiruni, who has turned round with all the rest."
  expect tab.texts(css(".overlay .speech")) == ["Ooh, what’s that?"]
    and tab.count(css(".seal")) == 0
  scrub(tab, 310)
  expect tab.count(css(".overlay .speech")) == 0
  scrub(tab, 300)
  expect tab.count(css(".overlay .speech")) == 0
}

test "pressing her too soon or too late wins nothing, but offers the right moment" {
  (time, word) = each((100, "soon"), (5000, "late"))
  tab = open_still()
  scrub(tab, time)
  tab.click(witness)
  expect notice(tab).starts_with("It’s too {word} to tell about Kumari.")
    and tab.count(css(".prize")) == 0
  tab.click("Go to her moment")
  tab.press_in(witness, "enter")
  expect tab.is_visible("Kumari saw it.")
}

test "a girl answers on the print, and once she's found, only she opens the prize, at any time" {
  set_time_limit(120s)
  tab = open_still()
  speech = css(".overlay .speech")
  for (time, words) in [
    (100, "It’s not ready yet!"),
    (5000, "Happy New Year!"),
    (2700, "I saw it! I saw it!"),
  ] {
    pick_at(tab, time, witness)
    expect tab.texts(speech) == [words]

    // Otherwise the next press would make a double one, and zoom in.
    wait(1s)
  }

  tab.click("Back to the village")
  pick_at(tab, 100, "Hiruni Weerasinghe")
  expect tab.texts(speech) == ["It’s not ready yet!"] and tab.count(css(".prize")) == 0
  expect tab.texts(css(".notice h2")) == ["You found her"]
  tab.click(witness)
  expect tab.is_visible("Kumari saw it.") and time_of(tab) == 100
}

test "pressing a girl stops the morning, so that her answer can be read" {
  tab = open_still()
  tab.click("Play")
  tab.click(witness)
  stopped_at = time_of(tab)
  wait(1s)
  expect time_of(tab) == stopped_at and tab.is_visible("Go to her moment")
}

test "a press on any girl's face picks her, and one on any pot traces it" {
  set_time_limit(120s)
  (tab, day) = (open_still("/?seed=308"), Morning(308))
  for pot in 0..12 {
    family = day.household(pot).family
    face = place_of(tab, "{gathering(day, pot)} .girl") - Point(0.0, 60.0)
    press_at(tab, spot_of(tab, face))
    expect notice(tab).starts_with("It’s too soon to tell about {family.girl}.")
    press_at(tab, spot_of(tab, hearth_of(tab, day, pot) - Point(0.0, 35.0)))
    expect tab.texts(css(".narration h2")) == ["Why the {family.surname}s miss it"]
  }
}

test "there are two hints, given one at a time" {
  tab = open_still()
  tab.click("Hint")
  expect tab.texts(css(".hint")) == ["Her milk rises between 7:14 and 7:30."]
  tab.click("Hint")
  expect tab.texts(css(".hint"))[1] == "She lives in the middle row." and not tab.is_visible("Hint")
}

// Goes by how many of the twelve hearths are drawn higher up the print than this family's.
fn row_drawn(tab: BrowserTab, day: Morning, pot: Int) -> Text {
  heights = List.filled_by(12, other => hearth_of(tab, day, other).y)
  ["top", "middle", "bottom"][heights.count(y => y < heights[pot]) / 4]
}

test "the second hint names the row where she's drawn, and she can be caught there" {
  (seed, row) = each((8, "top"), (3, "middle"), (2, "bottom"))
  (tab, day) = (open_still("/?seed={seed}"), Morning(seed))
  tab.click("Hint")
  tab.click("Hint")
  expect tab.texts(css(".hint"))[1] == "She lives in the {row} row."
  expect row_drawn(tab, day, day.witness) == row

  family = day.household(day.witness).family
  tab.click("{family.girl} {family.surname}")
  tab.click("Go to her moment")
  tab.click("{family.girl} {family.surname}")
  expect tab.is_visible("{family.girl} saw it.")
}

test "a new morning starts a new search, and Back returns to the solved one" {
  tab = open_still()
  tab.click("Hint")
  find_her(tab)
  tab.click("Hunt in a new morning")
  expect tab.count(css(".prize, .seal, .print .halo, .hint, .speech")) == 0
  tab.back()
  expect tab.is_visible("Kumari Gamage never looked away.")
}
