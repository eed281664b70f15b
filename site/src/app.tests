import test_tabs { css }
import ./helpers { open_still, scrub, start_inquiry, time_of }
import ./rules/cast { Family }
import ./rules/morning { Morning }

with test_tabs

test "every family has a house with its name on it" {
  surnames = Family.all.map(family => "{family.surname}")
  expect open_still().texts(css(".nameplate")).sorted() == surnames.sorted()
}

test "another morning starts from dawn at its own address, and Back returns to the last" {
  tab = open_still("/?seed=42")
  families = tab.texts(css(".nameplate"))
  scrub(tab, 2000)
  tab.click("Another morning")
  (_, seed) = tab.address().cut('=')
  expect seed != "42" and tab.texts(css(".edition")) == ["Morning no. {seed else "missing"}"]
  expect time_of(tab) == 0 and tab.texts(css(".nameplate")) != families
  tab.back()
  expect tab.is_visible("Morning no. 42") and tab.texts(css(".nameplate")) == families
}

test "a seed that can't be read gives the first morning" {
  tab = open_still("/?seed={each("", "milk", "1.5", "99999999999999999999")}")
  expect tab.is_visible("Morning no. 1")
}

// The page deals in JavaScript, whose own numbers are only exact up to 2^53.
test "the page deals the morning that the proofs are about, even for the largest seeds" {
  seed = each(0, -1, 9_007_199_254_740_993, Int.max_value(), Int.min_value())
  (tab, day) = (open_still("/?seed={seed}"), Morning(seed))
  expect tab.texts(css(".edition")) == ["Morning no. {seed}"]
  expect tab.texts(css(".nameplate"))
    == List.filled_by(12, pot => "{day.household(pot).family.surname}")
}

test "pressing things at random doesn't break the page" {
  set_time_limit(120s)
  open_still("/?seed=-3").run_random_steps(40)
}

test "pressing things at random doesn't break an inquiry" {
  set_time_limit(120s)
  start_inquiry(800).run_random_steps(40)
}

test "J, K and L work the buttons" {
  tab = open_still()
  tab.press("l")
  expect time_of(tab) == 52
  tab.press("j")
  expect time_of(tab) == 0
  tab.press("k")
  expect tab.is_visible("Pause")
}
