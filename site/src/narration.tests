import test_tabs { becomes_true, css }
import ./helpers { open_still, scrub, time_of }

with test_tabs

test "the sentence tells of the mishap that's going on, and is inked as far as it has got" {
  tab = open_still()
  scrub(tab, 600)
  expect tab.texts(css(".clause")) == [
    "The Weerasinghes’ milk draws a cat,",
    "which trips the drummer,",
    "whose drum rolls through the Sivalingams’ yard,",
    "and they turn to look just as their pot goes.",
  ]

  expect tab.count(css(".clause.inked")) == 2 and tab.is_visible("1 of 12 pots boiled over")
}

test "a press on a clause shows what it says" {
  tab = open_still()
  scrub(tab, 600)
  tab.click("The Weerasinghes’ milk draws a cat,")
  expect tab.attribute(css("[data-animal=cat]"), "data-state") == "alert"
  tab.click("which trips the drummer,")
  expect tab.attribute(css("[data-bystander=drummer]"), "data-state") == "fallen"
  tab.click("and they turn to look just as their pot goes.")
  expect tab.attribute(css("[data-family=sivalingam] .froth"), "data-milk") == "spilling"
  expect tab.is_visible("2 of 12 pots boiled over")
}

test "stepping back stops at the same 48 events as stepping on" {
  set_time_limit(120s)
  tab = open_still()
  var stops = List<Int>()
  while time_of(tab) < 5400 {
    stops.push(time_of(tab))
    tab.click("Next event")
  }

  expect stops.size == 1 + 48 and tab.is_visible("12 of 12 pots boiled over")
  expect tab.has_text(css(".sentence"), "The luck counts whether you see it or not")
  for stop in reverse stops {
    tab.click("Previous event")
    expect time_of(tab) == stop
  }
}

test "J, K and L work the buttons" {
  tab = open_still()
  tab.press("l")
  expect time_of(tab) == 52
  tab.press("j")
  expect time_of(tab) == 0
  tab.press("k")
  expect tab.is_visible("Pause")
}

const more = "More of the trace below"

test "a long trace shows that there's more until its end is in sight, and a short one doesn't" {
  set_time_limit(120s)
  tab = open_still()
  tab.resize(1366, 650)
  scrub(tab, 5400)
  tab.click("The Kandiahs’ pot")
  expect becomes_true(1s, () => tab.is_visible(more))
  tab.scroll_by(css(".inquest"), 0.0, 2000.0)
  expect becomes_true(1s, () => not tab.is_visible(more))
  tab.click("The Weerasinghes’ pot")
  expect tab.count(css(".step")) == 1 and not becomes_true(1s, () => tab.is_visible(more))
}
