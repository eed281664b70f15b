// How the page is laid out in windows of many sizes.
import json { Json }
import test_tabs { BrowserTab, css, open_blank_tab, wait }
import ./helpers {
  buttons, is_following, is_within, open_following, open_still, picture, screens, scrub,
  sideways_phones, window,
}
import ./scene/point { Point }

with test_tabs

// The windows under `layouts` take in both sides of each limit in README.md, and of each size at
// which style.css changes the layout. The scripts in test/ try those. The checks here are quicker,
// so they also try each of the sweep's widths with each of its heights.
const sizes: [u8] = embed "../../test/windows.json"

data Sizes is Json { layouts: Map<Text, List<(Int, Int)>>, sweep: Sweep }
data Sweep is Json { widths: List<Int>, heights: List<Int> }

fn windows() -> List<(Int, Int)> {
  Sizes { layouts, sweep } = json.decode<Sizes>(sizes)
  swept = sweep.heights.flat_map(height => sweep.widths.map(width => (width, height)))
  swept + layouts.values().flat_map(listed => listed.filter(size => not swept.has(size)))
}

// What's wrong with how the page is laid out in its window.
fn layout_faults(tab: BrowserTab) -> List<Text> {
  var faults = List<Text>()

  // The story's box stands for its lines, since it hides any that are scrolled out of it.
  controls = tab.bounding_boxes(css("button:not(.clause), .narration, input, .zoomable-frame"))
  if tab.bounding_box(css(".trough > svg")).width < 200.0 { faults.push("the trough is narrow") }
  if tab.overflows_horizontally(css("h1")) { faults.push("the title runs out of its box") }
  if tab.overflows_horizontally(css("html")) { faults.push("the page scrolls sideways") }
  if controls.any(control => controls.count(other => other.overlaps(control)) > 1) {
    faults.push("one control is over another")
  }

  faults
}

fn faults_in_every_window(tab: BrowserTab) -> List<Text> {
  var faults = List<Text>()
  for (width, height) in windows() {
    tab.resize(width, height)
    faults.append(layout_faults(tab).map(fault => "{width} by {height}: {fault}"))
  }

  faults
}

test "the page holds together in any window of at least 320 by 200, with a mouse or a finger" {
  set_time_limit(400s)
  expect faults_in_every_window(open_following(1, 320, 200, is_touch: each(false, true))) == []
}

test "it holds together during an inquiry too" {
  set_time_limit(400s)
  tab = open_following(1, 320, 200)
  tab.click("Who started it?")
  expect faults_in_every_window(tab) == []
}

test "the page holds together when a 1280 by 800 window is zoomed to 400% or 300%" {
  (width, height) = each((320, 200), (427, 267))
  expect layout_faults(open_following(1, width, height, is_touch: false)) == []
}

test "on a phone the page fits, and starts close up" {
  tab = open_blank_tab()
  tab.resize(each(320, 390), 760)
  tab.visit("/")
  expect not tab.overflows_horizontally(css("html"))
  expect is_following(tab)
  slider = tab.bounding_box("Time of morning")
  expect slider.y + slider.height < 760.0
}

test "the paper reaches the bottom of a screen that's taller than what's on the page" {
  (width, height) = each((820, 1180), (1024, 1366), (390, 1400), (1920, 1080))
  tab = open_still()
  tab.resize(width, height)
  expect tab.bounding_box(css("body")).height >= F64(height)
}

test "in one column, the title comes before the picture from 544 pixels, and else after the story" {
  height = each(544, 543)
  tab = open_following(1, 375, height)
  (title, story) = (tab.bounding_box(css("h1")), tab.bounding_box(css("aside")))
  expect (title.y + title.height <= picture(tab).y) == (height == 544)
  expect (title.y >= story.y + story.height) == (height == 543)
}

test "beside the print, the footer is inside the window from 576 pixels, and else below it" {
  tab = open_still()
  tab.resize(1093, 575)
  expect tab.bounding_box("Another morning").y >= 575.0
  tab.resize(1093, 576)
  expect is_within(tab.bounding_box("Another morning"), window(1093, 576))
}

fn picture_size(tab: BrowserTab) -> Point { Point(picture(tab).width, picture(tab).height) }

test "on a phone on its side, the picture keeps an inquiry's size until another morning" {
  set_time_limit(120s)
  tab = open_following(1, 844, 390)
  first = picture_size(tab)
  scrub(tab, 2800)
  tab.tap("Who started it?")
  wait(1s)
  narrowed = picture_size(tab)
  expect narrowed.x < first.x
  for button in ["Give up", "Stop tracing"] {
    tab.tap(button)
    wait(1s)
    expect picture_size(tab) == narrowed and not tab.is_visible(button)
  }

  // The cross is cut off by the window's foot, so the tap scrolled down to it.
  tab.scroll_by("Time of morning", 0.0, -3000.0)
  wait(1s)
  (invitation, frame) = (tab.bounding_box("Who started it?"), picture(tab))
  expect invitation.x >= frame.x + frame.width and is_within(invitation, window(844, 390))
  tab.tap("Another morning")
  expect picture_size(tab) == first
}

// The action can be at any edge of the print, so no part of the picture is safe to cover.
test "no button lies over the picture or another button, on any screen" {
  (width, height) = screens[each(0..screens.size)]
  tab = open_following(1, width, height, is_touch: each(true, false))
  all = buttons(tab)
  for button in all { expect not button.overlaps(picture(tab)) }

  for button in tab.bounding_boxes(css(".block button")) {
    expect all.count(other => other.overlaps(button)) == 1
  }
}

test "a phone on its side opens with a wide picture, and with the timeline on the screen too" {
  (width, height) = sideways_phones[each(0..sideways_phones.size)]
  tab = open_following(308, width, height)
  screen = window(width, height)
  expect picture(tab).width > 0.8 * screen.width
  expect tab.bounding_boxes(css(".block, .timeline")).all(box => is_within(box, screen))
  expect tab.bounding_box(css("body")).y == 0.0 and not tab.overflows_horizontally(css("html"))
}
