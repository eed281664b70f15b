import test_tabs { BrowserTab, css, wait }
import ./helpers { find_her, hearth_of, notice, open_still, scrub, time_of, witness }
import ./rules/morning { Morning }

with test_tabs

test "a girl who has turned round isn't the one, and her answer goes when time moves" {
  tab = open_still()
  scrub(tab, 300)
  tab.click("Hiruni Weerasinghe")
  expect notice(tab) == "It isn’t Hiruni, who has turned round with all the rest."
  expect tab.texts(css(".overlay .speech")) == ["Ooh, what’s that?"]
    and tab.count(css(".seal")) == 0
  scrub(tab, 310)
  expect tab.count(css(".overlay .speech")) == 0
  scrub(tab, 300)
  expect tab.count(css(".overlay .speech")) == 0
}

test "pressing her too soon or too late wins nothing, but offers the right moment" {
  (time, word) = each((100, "soon"), (5000, "late"))
  tab = open_still()
  scrub(tab, time)
  tab.click(witness)
  expect notice(tab).starts_with("It’s too {word} to tell about Kumari.")
    and tab.count(css(".prize")) == 0
  tab.click("Go to her moment")
  tab.press_in(witness, "enter")
  expect tab.is_visible("Kumari saw it.")
}

test "pressing a girl stops the morning, so that her answer can be read" {
  tab = open_still()
  tab.click("Play")
  tab.click(witness)
  stopped_at = time_of(tab)
  wait(1s)
  expect time_of(tab) == stopped_at and tab.is_visible("Go to her moment")
}

test "there are two hints, given one at a time" {
  tab = open_still()
  tab.click("Hint")
  expect tab.texts(css(".hint")) == ["Her milk rises between 7:14 and 7:30."]
  tab.click("Hint")
  expect tab.texts(css(".hint"))[1] == "She lives in the middle row." and not tab.is_visible("Hint")
}

// Goes by how many of the twelve hearths are drawn higher up the print than this family's.
fn row_drawn(tab: BrowserTab, day: Morning, pot: Int) -> Text {
  heights = List.filled_by(12, other => hearth_of(tab, day, other).y)
  ["top", "middle", "bottom"][heights.count(y => y < heights[pot]) / 4]
}

test "the second hint names the row where she's drawn, and she can be caught there" {
  (seed, row) = each((8, "top"), (3, "middle"), (2, "bottom"))
  (tab, day) = (open_still("/?seed={seed}"), Morning(seed))
  tab.click("Hint")
  tab.click("Hint")
  expect tab.texts(css(".hint"))[1] == "She lives in the {row} row."
  expect row_drawn(tab, day, day.witness) == row

  family = day.household(day.witness).family
  tab.click("{family.girl} {family.surname}")
  tab.click("Go to her moment")
  tab.click("{family.girl} {family.surname}")
  expect tab.is_visible("{family.girl} saw it.")
}

test "a new morning starts a new search, and Back returns to the solved one" {
  tab = open_still()
  tab.click("Hint")
  find_her(tab)
  tab.click("Hunt in a new morning")
  expect tab.count(css(".prize, .seal, .print .halo, .hint, .speech")) == 0
  tab.back()
  expect tab.is_visible("Kumari Gamage never looked away.")
}

test "a reload forgets a find and the hints" {
  tab = open_still()
  tab.click("Hint")
  find_her(tab)
  expect tab.count(css(".seal")) == 1
  tab.reload()
  expect tab.is_visible("One girl sees it") and tab.count(css(".prize, .seal, .halo, .hint")) == 0
}
