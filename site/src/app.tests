import test_tabs { css, open_tab, wait }
import ./helpers { open_still, press_at, scrub, spot_in, start_inquiry, time_of }
import ./rules/cast { Family }
import ./rules/morning { Morning }

with test_tabs

test "the example in README.md works as shown" {
  tab = open_tab("/")
  tab.set_frame_rate(5)
  expect tab.is_visible("Morning no. 1")
  press_at(tab, spot_in(tab, css("[data-family=gamage] .hearth")))
  expect tab.is_visible("Why the Gamages miss it")
  for name in ["a wild piglet", "a schoolboy", "the astrologer"] {
    expect tab.has_text(css(".sentences"), name)
  }

  tab.click("whose kite swoops over the Gamages’ yard,")
  wait(1s)
  expect tab.texts(css(".clock")) == ["7:14 a.m."] and tab.is_visible("Play")
  press_at(tab, spot_in(tab, css("[data-family=gamage] .girl")))
  expect tab.is_visible("Kumari saw it.")
}

test "every family has a house with its name on it" {
  surnames = Family.all.map(family => "{family.surname}")
  expect open_still().texts(css(".nameplate")).sorted() == surnames.sorted()
}

test "another morning starts from dawn at its own address, and Back returns to the last" {
  tab = open_still("/?seed=42")
  families = tab.texts(css(".nameplate"))
  scrub(tab, 2000)
  tab.click("Another morning")
  (_, seed) = tab.address().cut('=')
  expect seed != "42" and tab.texts(css(".edition")) == ["Morning no. {seed else "missing"}"]
  expect time_of(tab) == 0 and tab.texts(css(".nameplate")) != families
  tab.back()
  expect tab.is_visible("Morning no. 42") and tab.texts(css(".nameplate")) == families
}

test "a seed that can't be read gives the first morning" {
  tab = open_still("/?seed={each("", "milk", "1.5", "99999999999999999999")}")
  expect tab.is_visible("Morning no. 1")
}

// The page deals in JavaScript, whose own numbers are only exact up to 2^53.
test "the page deals the morning that the proofs are about, even for the largest seeds" {
  seed = each(0, -1, 9_007_199_254_740_993, Int.max_value(), Int.min_value())
  (tab, day) = (open_still("/?seed={seed}"), Morning(seed))
  expect tab.texts(css(".edition")) == ["Morning no. {seed}"]
  expect tab.texts(css(".nameplate"))
    == List.filled_by(12, pot => "{day.household(pot).family.surname}")
}

test "pressing things at random doesn't break the page" {
  set_time_limit(120s)
  open_still("/?seed=-3").run_random_steps(40)
}

test "pressing things at random doesn't break an inquiry" {
  set_time_limit(120s)
  start_inquiry(800).run_random_steps(40)
}

test "J, K and L work the buttons" {
  tab = open_still()
  tab.press("l")
  expect time_of(tab) == 52
  tab.press("j")
  expect time_of(tab) == 0
  tab.press("k")
  expect tab.is_visible("Pause")
}
