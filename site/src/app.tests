import test_tabs { BrowserTab, css, open_blank_tab }
import ./helpers { is_following, open_following, open_still, scrub, start_inquiry, time_of }
import ./rules/cast { Family }
import ./rules/morning { Morning }

with test_tabs

test "every family has a house with its name on it" {
  surnames = Family.all.map(family => "{family.surname}")
  expect open_still().texts(css(".nameplate")).sorted() == surnames.sorted()
}

test "another morning starts from dawn at its own address, and Back returns to the last" {
  tab = open_still("/?seed=42")
  families = tab.texts(css(".nameplate"))
  scrub(tab, 2000)
  tab.click("Another morning")
  (_, seed) = tab.address().cut('=')
  expect seed != "42" and tab.texts(css(".edition")) == ["Morning no. {seed else "missing"}"]
  expect time_of(tab) == 0 and tab.texts(css(".nameplate")) != families
  tab.back()
  expect tab.is_visible("Morning no. 42") and tab.texts(css(".nameplate")) == families
}

test "a seed that can't be read gives the first morning" {
  tab = open_still("/?seed={each("", "milk", "1.5", "99999999999999999999")}")
  expect tab.is_visible("Morning no. 1")
}

// The page deals in JavaScript, whose own numbers are only exact up to 2^53.
test "the page deals the morning that the proofs are about, even for the largest seeds" {
  seed = each(0, -1, 9_007_199_254_740_993, Int.max_value(), Int.min_value())
  (tab, day) = (open_still("/?seed={seed}"), Morning(seed))
  expect tab.texts(css(".edition")) == ["Morning no. {seed}"]
  expect tab.texts(css(".nameplate"))
    == List.filled_by(12, pot => "{day.household(pot).family.surname}")
}

test "on a phone the page fits, and starts close up" {
  tab = open_blank_tab()
  tab.resize(each(320, 390), 760)
  tab.visit("/")
  expect not tab.overflows_horizontally(css("html"))
  expect is_following(tab)
  slider = tab.bounding_box("Time of morning")
  expect slider.y + slider.height < 760.0
}

// What's wrong with how the page is laid out in its window.
fn layout_faults(tab: BrowserTab) -> List<Text> {
  var faults = List<Text>()

  // The story's box stands for its lines, since it hides any that are scrolled out of it.
  controls = tab.bounding_boxes(css("button:not(.clause), .narration, input, .zoomable-frame"))
  if tab.bounding_box(css(".trough > svg")).width < 200.0 { faults.push("the trough is narrow") }
  if tab.overflows_horizontally(css("h1")) { faults.push("the title runs out of its box") }
  if tab.overflows_horizontally(css("html")) { faults.push("the page scrolls sideways") }
  if controls.any(control => controls.count(other => other.overlaps(control)) > 1) {
    faults.push("one control is over another")
  }

  faults
}

test "the page holds together when a 1280 by 800 window is zoomed to 400% or 300%" {
  (width, height) = each((320, 200), (427, 267))
  expect layout_faults(open_following(1, width, height, is_touch: false)) == []
}

// These take in both sides of each size at which style.css changes the layout.
const widths = [320, 360, 400, 440, 479, 480, 520, 575, 576, 700, 895, 896, 1400]
const heights = [200, 240, 330, 499, 500, 544, 576, 735, 900]

test "the page holds together in any window of at least 320 by 200, with a mouse or a finger" {
  set_time_limit(300s)
  tab = open_following(1, 320, 200, is_touch: each(false, true))
  var faults = List<Text>()
  for height in heights {
    for width in widths {
      tab.resize(width, height)
      faults.append(layout_faults(tab).map(fault => "{width} by {height}: {fault}"))
    }
  }

  expect faults == []
}

test "it holds together during an inquiry too" {
  set_time_limit(300s)
  tab = open_following(1, 320, 200)
  tab.click("Who started it?")
  var faults = List<Text>()
  for height in [200, 499, 500, 900] {
    for width in [320, 479, 480, 576, 895, 896] {
      tab.resize(width, height)
      faults.append(layout_faults(tab).map(fault => "{width} by {height}: {fault}"))
    }
  }

  expect faults == []
}

test "the prize doesn't scroll sideways in any small window" {
  set_time_limit(120s)
  tab = open_following(1, 390, 800, is_touch: false)
  scrub(tab, 2700)
  tab.click("Kumari Gamage")
  for height in [200, 214, 240, 280, 330] {
    for width in [320, 360, 480] {
      tab.resize(width, height)
      expect not tab.overflows_horizontally(css(".prize"))
    }
  }
}

test "pressing things at random doesn't break the page" {
  set_time_limit(120s)
  open_still("/?seed=-3").run_random_steps(40)
}

test "pressing things at random doesn't break an inquiry" {
  set_time_limit(120s)
  start_inquiry(800).run_random_steps(40)
}

test "the paper reaches the bottom of a screen that's taller than what's on the page" {
  (width, height) = each((820, 1180), (1024, 1366), (390, 1400), (1920, 1080))
  tab = open_still()
  tab.resize(width, height)
  expect tab.bounding_box(css("body")).height >= F64(height)
}
