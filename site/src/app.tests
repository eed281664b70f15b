import test_tabs { css }
import ./helpers { open_following, open_still, scrub, start_inquiry, time_of }
import ./rules/cast { Family }
import ./rules/morning { Morning }

with test_tabs

test "every family has a house with its name on it" {
  surnames = Family.all.map(family => "{family.surname}")
  expect open_still().texts(css(".nameplate")).sorted() == surnames.sorted()
}

test "another morning starts from dawn at its own address, and Back returns to the last" {
  tab = open_still("/?seed=42")
  families = tab.texts(css(".nameplate"))
  scrub(tab, 2000)
  tab.click("Another morning")
  (_, seed) = tab.address().cut('=')
  expect seed != "42" and tab.texts(css(".edition")) == ["Morning no. {seed else "missing"}"]
  expect time_of(tab) == 0 and tab.texts(css(".nameplate")) != families
  tab.back()
  expect tab.is_visible("Morning no. 42") and tab.texts(css(".nameplate")) == families
}

test "a seed that can't be read gives the first morning" {
  tab = open_still("/?seed={each("", "milk", "1.5", "99999999999999999999")}")
  expect tab.is_visible("Morning no. 1")
}

// The page deals in JavaScript, whose own numbers are only exact up to 2^53.
test "the page deals the morning that the proofs are about, even for the largest seeds" {
  seed = each(0, -1, 9_007_199_254_740_993, Int.max_value(), Int.min_value())
  (tab, day) = (open_still("/?seed={seed}"), Morning(seed))
  expect tab.texts(css(".edition")) == ["Morning no. {seed}"]
  expect tab.texts(css(".nameplate"))
    == List.filled_by(12, pot => "{day.household(pot).family.surname}")
}

test "the prize doesn't scroll sideways in any small window" {
  set_time_limit(120s)
  tab = open_following(1, 390, 800, is_touch: false)
  scrub(tab, 2700)
  tab.click("Kumari Gamage")
  for height in [200, 214, 240, 280, 330] {
    for width in [320, 360, 480] {
      tab.resize(width, height)
      expect not tab.overflows_horizontally(css(".prize"))
    }
  }
}

test "pressing things at random doesn't break the page" {
  set_time_limit(120s)
  open_still("/?seed=-3").run_random_steps(40)
}

test "pressing things at random doesn't break an inquiry" {
  set_time_limit(120s)
  start_inquiry(800).run_random_steps(40)
}
