import test_tabs { BrowserTab, css }
import ./helpers { framing, open_following, scrub }

with test_tabs

// The pots and girls that a key stops on, between one control and another.
fn stops(tab: BrowserTab, key: Str, from: Str, to: Str) -> List<Text> {
  var names = List<Text>()
  tab.focus(from)
  while not tab.is_focused(to) {
    tab.press(key)
    if tab.count(css(".target:focus")) == 1 { names.push(tab.name_of(css(".target:focus"))) }
  }

  names
}

fn is_following(tab: BrowserTab) -> Bool {
  tab.attribute("Follow closely", "aria-pressed") == "true"
}

test "in a close-up, Tab stops on just the pot and the girl that are in it, and moves nothing" {
  set_time_limit(120s)
  tab = open_following(1, 390, 800)
  scrub(tab, 2700)
  before = framing(tab)
  expect stops(tab, "tab", "The village", "Another morning")
    == ["The Gamages’ pot", "Kumari Gamage"]
  expect stops(tab, "shift+tab", "Another morning", "The village")
    == ["Kumari Gamage", "The Gamages’ pot"]
  expect framing(tab) == before and is_following(tab)
  for key in ["tab", "tab", "enter"] { tab.press(key) }
  expect tab.is_visible("Kumari saw it.")
}
