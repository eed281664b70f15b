import test_tabs { BoundingBox, BrowserTab, css, wait }
import ./art/looks { Ink }
import ./helpers { gathering, hearth_of, open_still, paths_of, place_of, scrub, time_of }
import ./rules/cues
import ./scene/point { Point }

with test_tabs

fn x_of(tab: BrowserTab, selector: Str) -> F64 { place_of(tab, selector).x }

// How many of a family are drawn facing their pot. Someone who faces left is drawn mirrored.
fn facing_pot(tab: BrowserTab, family: Str) -> Int {
  facing_left = tab.count(css("{family} .person[transform*='scale(-']"))
  is_pot_left = x_of(tab, "{family} .hearth") < x_of(tab, "{family} .girl")
  if is_pot_left { facing_left } else { tab.count(css("{family} .person")) - facing_left }
}

test "every family is drawn watching, and only one child still is when the milk rises" {
  set_time_limit(120s)
  seed = each(1, 2)
  (tab, day) = (open_still("/?seed={seed}"), Morning(seed))
  for pot in 0..12 {
    family = gathering(day, pot)
    scrub(tab, day.chain.spills_at(pot) - 100)
    expect facing_pot(tab, family) == day.household(pot).relatives.size + 1
    expect tab.count(css("{family} .froth")) == 0
    girl = css("{family} .girl")
    as_she_watched = tab.attribute(girl, "transform")
    scrub(tab, day.chain.spills_at(pot) - 20)
    expect facing_pot(tab, family) == (if pot == day.witness { 1 } else { 0 })
    expect (tab.attribute(girl, "transform") == as_she_watched) == (pot == day.witness)
    expect tab.count(css("{family} [data-milk=rising]")) == 1
  }
}

test "by eight, every pot has boiled over and everyone is laughing" {
  tab = open_still()
  expect tab.count(css(".gathering [data-face=laugh]")) == 0
  scrub(tab, 5400)
  expect tab.count(css("[data-milk=spilled]")) == 12
  expect tab.count(css(".gathering [data-face=laugh]")) == tab.count(css(".gathering .person"))
}

test "the froth climbs until the pot boils over, and then pours down to the ground" {
  (tab, day) = (open_still(), Morning(1))
  (family, spills_at) = (gathering(day, 4), day.chain.spills_at(4))
  var top = tab.bounding_box(css("{family} .hearth > ellipse")).y
  for cue in [-50, -30, -1] {
    scrub(tab, spills_at + cue)
    froth = tab.bounding_box(css("{family} .froth"))
    expect froth.y < top and not froth.overlaps(tab.bounding_box(css("{family} .hearth .brown")))
    top = froth.y
  }

  scrub(tab, spills_at + 14)
  poured = tab.bounding_box(css("{family} .froth"))
  bricks = tab.bounding_box(css("{family} .hearth .brown"))
  expect poured.y + poured.height > bricks.y + bricks.height / 2.0
}

test "there's a pool for each pot that has boiled over, and going back dries them up" {
  tab = open_still()
  for (time, pools) in [(300, 0), (1350, 3), (5400, 12), (900, 2), (0, 0)] {
    scrub(tab, time)
    expect tab.count(css(".pool")) == pools
  }

  expect tab.count(css(".runnel, .stream")) == 0
}

test "every animal sleeps until the first milk reaches a lane, and then only the cat wakes" {
  tab = open_still()
  wakes = Morning(1).chain.spills_at(1) - 290
  scrub(tab, wakes - 1)
  expect tab.count(css("[data-state=asleep]")) == 11 and tab.count(css(".stream")) == 0
  scrub(tab, wakes)
  expect tab.count(css("[data-state=asleep]")) == 10 and tab.count(css(".stream")) == 1
  expect tab.attribute(css("[data-state=alert]"), "data-animal") == "cat"
}

test "each load is drawn behind the family that it distracts, with its owner on the ground" {
  set_time_limit(120s)
  (tab, day) = (open_still("/?seed=5"), Morning(5))
  for pot in 1..12 {
    scrub(tab, day.chain.spills_at(pot))
    load = x_of(tab, "[data-pot='{pot}'] .load[data-state=crossing]")
    girl = x_of(tab, "{gathering(day, pot)} .girl")
    hearth = x_of(tab, "{gathering(day, pot)} .hearth")
    expect min(load, hearth) < girl < max(load, hearth) and (load - hearth).abs() < 220.0
    expect tab.count(css("[data-pot='{pot}'] .bystander[data-state=fallen]")) == 1
  }
}

test "the astrologer is speaking when the first pot goes" {
  tab = open_still()
  expect tab.count(css(".speech")) == 0
  scrub(tab, 330)
  expect tab.texts(css(".speech")) == ["Don’t look away!"]
}

test "the astrologer starts, hurries over, and speaks from behind the first family" {
  seed = each(1, 2, 3)
  (tab, family) = (open_still("/?seed={seed}"), gathering(Morning(seed), 0))
  (his_part, astrologer) = (".commotion[data-pot='0']", ".commotion[data-pot='0'] > .person")
  (start, girl) = (x_of(tab, astrologer), x_of(tab, "{family} .girl"))
  expect tab.count(css("{his_part} :is(.animal, .load, [data-face=gasp])")) == 0
  tab.click("The first steam of the year alerts the astrologer,")
  expect tab.count(css("{astrologer} [data-face=gasp]")) == 1 and x_of(tab, astrologer) == start
  tab.click("Next event")
  expect x_of(tab, astrologer) != start and tab.count(css(".speech")) == 0
  expect facing_pot(tab, family) == tab.count(css("{family} .person"))
  tab.click("Next event")
  expect tab.texts(css("{his_part} .speech")) == ["Don’t look away!"]
  (speaker, hearth) = (x_of(tab, astrologer), x_of(tab, "{family} .hearth"))
  expect min(speaker, hearth) < girl < max(speaker, hearth) and (speaker - hearth).abs() < 220.0
  expect facing_pot(tab, family) == 0
  scrub(tab, 400)
  expect tab.texts(css(".speech")) == ["… Ah."]
  scrub(tab, 500)
  expect tab.count(css(".speech")) == 0 and tab.count(css("{astrologer} [data-face=laugh]")) == 1
}

test "the astrologer, who comes from next door, starts between two families" {
  (tab, day) = (open_still(), Morning(1))
  start = x_of(tab, ".commotion[data-pot='0'] > .person")
  hearths = List.filled_by(12, pot => hearth_of(tab, day, pot).x)
  expect tab.is_visible("who hurries over from next door")
  expect hearths.any(x => x < start) and hearths.any(x => x > start)
}

const steam = ".hearth > .in-sky"

test "the steam that alerts the astrologer is the first on the print" {
  (tab, day) = (open_still(), Morning(1))
  tab.click("The first steam of the year alerts the astrologer,")
  expect tab.count(css("{gathering(day, 0)} {steam}")) == tab.count(css(steam)) > 0
}

// The pots that are drawn steaming.
fn steaming(tab: BrowserTab, day: Morning) -> List<Int> {
  List.filled_by(12, pot => pot).filter(pot => tab.count(css("{gathering(day, pot)} {steam}")) > 0)
}

test "no pot steams at dawn, one does for 30 seconds before he starts, and then they all do" {
  set_time_limit(120s)
  seed = each(2, 3, 308)
  (tab, day) = (open_still("/?seed={seed}"), Morning(seed))
  expect steaming(tab, day) == []
  for cue in cues.wakes - 30..cues.trips by 19 {
    scrub(tab, day.chain.spills_at(0) + cue)
    expect steaming(tab, day) == [0]
  }

  scrub(tab, day.chain.spills_at(0))
  expect steaming(tab, day).size == 12
}

// The place and size of every shape on the print, in the order in which they're drawn.
fn shapes(tab: BrowserTab) -> List<BoundingBox> {
  tab.bounding_boxes(css(".print :is(path, circle, ellipse, text)"))
}

test "a moment looks the same from before it, from after it, and however long it's left" {
  set_time_limit(120s)
  moment = each(560, 2700, 4900)
  tab = open_still()
  for time in [moment - 300, moment - 1, moment] { scrub(tab, time) }
  from_before = shapes(tab)
  scrub(tab, 5400)
  expect shapes(tab) != from_before
  for time in [moment + 300, moment + 1, moment] { scrub(tab, time) }
  expect shapes(tab) == from_before
  wait(3s)
  expect shapes(tab) == from_before
}

// The page's words, how much of each ink it has, and the course of its milk and of a trace.
fn words_and_inks(tab: BrowserTab) -> (List<Text>, List<Int>, List<List<Point>>) {
  classes = Ink.all.map(ink => "{ink.name}") + ["red", "rust", "milk", "inked", "traced"]
  (
    tab.texts(css("main, text")),
    classes.map(class => tab.count(css(".{class}"))),
    paths_of(tab, "runnel") + paths_of(tab, "thread"),
  )
}

// This is the quick check. test/direction.mjs compares all of the markup, at hundreds of moments.
test "a moment has the same words, inks and kept trace from either direction" {
  set_time_limit(120s)
  (seed, moment) = each((2, 340), (5, 2150), (308, 4700))
  tab = open_still("/?seed={seed}")
  tab.press_in("The Silvas’ pot", "enter")
  for time in [moment - 300, moment - 1, moment] { scrub(tab, time) }
  from_before = words_and_inks(tab)
  scrub(tab, 5400)
  expect words_and_inks(tab) != from_before
  for time in [moment + 300, moment + 1, moment] { scrub(tab, time) }
  expect words_and_inks(tab) == from_before and tab.count(css(".thread")) > 0
}

test "a moment that's played to looks the same as one that's jumped to" {
  set_time_limit(120s)
  played = open_still()
  scrub(played, 480)
  played.click("Play")
  wait(3s)
  played.click("Pause")
  jumped = open_still()
  scrub(jumped, time_of(played))
  expect time_of(played) > 600 and shapes(jumped) == shapes(played)
}

test "each animal is drawn at its bystander's feet when the fall begins" {
  set_time_limit(120s)
  (tab, day) = (open_still("/?seed=5"), Morning(5))
  for pot in 1..12 {
    scrub(tab, day.chain.spills_at(pot) - 205)
    expect x_of(tab, "[data-pot='{pot}'] .animal")
      == x_of(tab, "[data-pot='{pot}'] [data-state=fallen] .person")
  }
}

test "a family's house, pool and targets are all where that family is drawn" {
  set_time_limit(120s)
  (tab, day) = (open_still(), Morning(1))
  scrub(tab, 5400)
  pools = tab.bounding_boxes(css(".pool"))
  for pot in 0..12 {
    family = day.household(pot).family
    hearth = tab.bounding_box(css("{gathering(day, pot)} .hearth"))
    girl = tab.bounding_box(css("{gathering(day, pot)} .girl"))
    name = tab.bounding_box(css(".nameplate", text: family.surname))
    expect (name.x - hearth.x).hypot(name.y - hearth.y) < 3.0 * hearth.width
    expect pools[pot].overlaps(hearth)
    expect tab.bounding_box("The {family.surname}s’ pot").overlaps(hearth)
    expect tab.bounding_box("{family.girl} {family.surname}").overlaps(girl)
  }
}
