import test_tabs { BrowserTab, css, open_blank_tab, wait }
import ./helpers {
  framing, gathering, is_following, is_within, open_following, open_still, picture, screens, scrub,
  shows, time_of,
}
import ./rules/cues
import ./rules/morning { Morning }

with test_tabs

fn is_in_frame(tab: BrowserTab, family: Str) -> Bool {
  tab.bounding_box(css("[data-family={family}] .hearth")).overlaps(picture(tab))
}

// The milk that has only just reached a lane is the shortest stream.
fn shows_newest_stream(tab: BrowserTab) -> Bool {
  newest = tab.bounding_boxes(css(".stream")).min_by(box => box.width) else return false
  is_within(newest, picture(tab))
}

test "following keeps the pot that's going in the frame, and a second press shows everything" {
  tab = open_still()
  tab.click("Follow closely")
  scrub(tab, 330)
  expect is_in_frame(tab, "weerasinghe") and not is_in_frame(tab, "herath")
  scrub(tab, 2350)
  expect is_in_frame(tab, "herath") and not is_in_frame(tab, "weerasinghe")
  tab.click("Follow closely")
  expect is_in_frame(tab, "herath") and is_in_frame(tab, "weerasinghe")
}

test "the page opens following in a window under 500 pixels tall, even with a mouse" {
  height = each(499, 500)
  tab = open_blank_tab()
  tab.resize(1093, height)
  tab.visit("/")
  expect is_following(tab) == (height == 499)
}

test "zooming by hand takes over from following" {
  tab = open_still()
  tab.click("Follow closely")
  expect is_following(tab)
  tab.click("Zoom in")
  wait(1s)
  scrub(tab, 2350)
  expect not is_following(tab) and not is_in_frame(tab, "herath")
}

test "following draws back for the end, and closes in again on the way back" {
  tab = open_still()
  tab.click("Follow closely")
  scrub(tab, 5400)
  expect is_in_frame(tab, "weerasinghe") and is_in_frame(tab, "fernando")
  scrub(tab, 330)
  expect is_in_frame(tab, "weerasinghe") and not is_in_frame(tab, "fernando")
}

test "zooming back out by hand doesn't start following again" {
  tab = open_still()
  tab.click("Follow closely")
  scrub(tab, 5400)
  tab.click("Zoom in")
  scrub(tab, 330)
  tab.click("Zoom out")
  expect not is_following(tab)
}

test "zooming in and straight back out doesn't start following again" {
  tab = open_following(1, 1280, 800, is_touch: false)
  scrub(tab, 5400)
  tab.click("Zoom in")
  tab.click("Show all")
  scrub(tab, 330)
  expect is_in_frame(tab, "weerasinghe") and is_in_frame(tab, "fernando")
}

test "once the picture has been moved by hand, no other move starts following again" {
  set_time_limit(120s)
  tab = open_following(1, 1280, 800, is_touch: false)
  scrub(tab, each(1500, 5400))
  for keys in [["+", "-"], ["+", "0"], ["+", "+", "-", "-"], ["+", "up", "down", "-"]] {
    for key in keys {
      tab.press_in("The village", key)
      expect not is_following(tab)
    }

    tab.click("Follow closely")
    expect is_following(tab)
  }
}

test "no button covers a mishap in the bottom lane, on a phone on its side" {
  tab = open_following(308, 844, 390)
  scrub(tab, 3090)
  expect shows(tab, "[data-animal=mongoose]")
  expect shows(tab, "[data-bystander=uncle]") and shows(tab, "[data-family=sivalingam]")
}

test "on a phone, the girl is large enough to make out as her milk rises, and to press" {
  tab = open_following(1, 390, 800, is_touch: each(true, false))
  scrub(tab, 2700)
  girl = tab.bounding_box(css("[data-family=gamage] .girl"))
  expect girl.width >= 35.0 and girl.height >= 49.4 and shows(tab, "[data-family=gamage]")
  tab.click("Kumari Gamage")
  expect tab.is_visible("Kumari saw it.")
}

test "a line about an animal shows it, though the last pot to go was far away" {
  (seed, line, time, animal) = each(
    (1, "The Weerasinghes’ milk draws a wild piglet,", 2453, "piglet"),
    (308, "The Bandaras’ milk draws a dog,", 2465, "dog"),
  )

  tab = open_following(seed, 390, 800)
  scrub(tab, 2700)
  tab.click(line)
  expect time_of(tab) == time
  expect shows(tab, "[data-animal={animal}]") and shows_newest_stream(tab)
}

test "stepping shows the elephant and the monkey, framed the same on the way back" {
  set_time_limit(120s)
  tab = open_following(1, 1280, 800, is_touch: false)
  var framings = List<(Int, List<F64>)>()
  for (time, animal) in [(2872, "elephant"), (4092, "monkey")] {
    while time_of(tab) < time { tab.click("Next event") }
    expect time_of(tab) == time and shows(tab, "[data-animal={animal}]")
    framings.push((time, framing(tab)))
  }

  scrub(tab, 5400)
  for (time, onward) in reverse framings {
    while time_of(tab) > time { tab.click("Previous event") }
    expect time_of(tab) == time and framing(tab) == onward
  }
}

test "the Heraths stay in the picture until they cheer" {
  set_time_limit(120s)
  tab = open_following(1, 390, 800)
  for time in 2281..=2501 by 10 {
    scrub(tab, time)
    expect shows(tab, "[data-family=herath]")
  }
}

// A selector for whoever one of a pot's four lines tells of.
fn told_of(day: Morning, pot: Int, line: Int) -> Text {
  (family, mishap) = (gathering(day, pot), "[data-pot='{pot}']")
  if pot == 0 { return "{mishap}, {family}" }
  match line {
    0 => "{mishap} .animal, .ring"
    1 => "{mishap} :is(.animal, .bystander)"
    2 => "{mishap} .load, {family}"
    else => family
  }
}

test "on every screen, each stop shows what its line tells of, and each family is seen to cheer" {
  set_time_limit(180s)
  screen = each(0..screens.size)
  ((width, height), seed) = (screens[screen], 1 + screen)
  (tab, day) = (open_following(seed, width, height), Morning(seed))
  for pot in 0..12 {
    for line in 0..4 {
      tab.press("l")
      expect shows(tab, told_of(day, pot, line))
      if pot > 0 and line == 0 { expect shows_newest_stream(tab) }
    }
  }

  for pot in 0..12 {
    scrub(tab, day.chain.spills_at(pot) + cues.cheers)
    expect shows(tab, gathering(day, pot))
  }
}

test "a moment is framed the same however it's reached" {
  set_time_limit(120s)
  tab = open_following(1, 390, 800)
  scrub(tab, each(2350, 2480, 2640))
  tab.click("Play")
  wait(1s)
  tab.click("Pause")
  (moment, played) = (time_of(tab), framing(tab))
  for from in [0, moment - 1, moment + 1, 5400] {
    scrub(tab, from)
    scrub(tab, moment)
    expect framing(tab) == played
  }

  tab.click("Zoom in")
  wait(1s)
  expect framing(tab) != played
  tab.click("Follow closely")
  expect framing(tab) == played
}

test "turning the phone goes on following, framed as if it had always been that way up" {
  set_time_limit(120s)
  moment = each(2453, 2700, 5400)
  tab = open_following(1, 390, 800)
  scrub(tab, moment)
  for (width, height) in [(844, 390), (390, 800)] {
    tab.resize(width, height)
    wait(1s)
    turned = framing(tab)
    expect is_following(tab)
    fresh = open_following(1, width, height)
    scrub(fresh, moment)
    expect framing(fresh) == turned
  }
}

test "dragging by hand takes over from following" {
  tab = open_following(1, 390, 800)
  scrub(tab, 2700)
  tab.finger_down(css(".zoomable-frame"), 300.0, 20.0)
  tab.finger_move(css(".zoomable-frame"), 200.0, 30.0)
  tab.finger_up()
  expect not is_following(tab)
}
