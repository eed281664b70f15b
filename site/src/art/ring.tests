// test/ring.mjs also looks at the ring's ink on the screen.
import test_tabs { BrowserTab, css }
import ../helpers { is_within, open_following, open_still, place_of, scrub, shows, time_of }
import ../rules/cast { Animal }

with test_tabs

// For each ring on the print, the animals that stand in the middle of it.
fn ringed(tab: BrowserTab) -> List<List<Animal>> {
  List.filled_by(tab.count(css(".ring")), i => {
    middle = place_of(tab, ":nth-child({i + 1} of .ring)")
    Animal.all.filter(animal => {
      (place_of(tab, "[data-animal={animal.name}]") - middle).length() < 40.0
    })
  })
}

test "the piglet alone has a ring from 2441 to 2525, from before and from after" {
  tab = open_still()
  for from in [0, 5400] {
    for time in [0, 2440, 2441, 2525, 2526, 5400] {
      scrub(tab, from)
      scrub(tab, time)
      expect ringed(tab) == (if time is 2441 | 2525 { [[:piglet]] } else { [] })
    }
  }
}

test "each animal has a ring while it's drawn awake and its bystander is still on their feet" {
  set_time_limit(120s)
  (tab, day) = (open_still("/?seed=807"), Morning(807))
  for pot in 1..12 {
    animal = day.mishap(pot)?.animal else panic("only the first pot has none")
    about_to_fall =
      css("[data-pot='{pot}']:has([data-state=strolling]):not(:has([data-state=asleep]))")
    for cue in [-291, -290, -230, -206, -205] {
      scrub(tab, day.chain.spills_at(pot) + cue)
      expect ringed(tab) == (if tab.count(about_to_fall) == 1 { [[animal]] } else { [] })
    }
  }
}

test "the astrologer, who is no animal, has no ring" {
  tab = open_still()
  tab.click("The first steam of the year alerts the astrologer,")
  expect ringed(tab) == []
}

test "on a phone, a line about an animal shows all of its ring, at least 30 pixels across" {
  (seed, from, line, time, animal, family) = each(
    (1, 2700, "The Weerasinghes’ milk draws a wild piglet,", 2453, "piglet", "herath"),
    (807, 1500, "The Sivalingams’ milk draws a peacock,", 1280, "peacock", "sivalingam"),
  )

  tab = open_following(seed, 390, 800)
  scrub(tab, from)
  tab.click(line)
  ring = tab.bounding_box(css(".ring"))
  expect time_of(tab) == time and is_within(tab.bounding_box(css("[data-animal={animal}]")), ring)
  expect shows(tab, ".ring, [data-family={family}]") and min(ring.width, ring.height) >= 30.0
}

// No shot is wider than the whole village.
test "on a phone, a ring is 30 pixels across even with the whole village showing" {
  tab = open_following(1, 390, 800)
  scrub(tab, 2453)
  tab.click("Follow closely")
  ring = tab.bounding_box(css(".ring"))
  expect shows(tab, ".gathering") and min(ring.width, ring.height) >= 30.0
}
