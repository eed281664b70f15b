import test_tabs { BrowserTab, css, open_blank_tab }
import ./helpers { gap, hearth_of, open_still, paths_of, place_of, scrub }
import ./rules/morning { Morning }
import ./rules/story
import ./scene/point { Point }

with test_tabs

// In the first morning, the Weerasinghes' pot goes first, then the Sivalingams' and the
// Ratnayakes'.
const third_pot = "The Ratnayakes’ pot"

fn links_traced(tab: BrowserTab) -> Int { tab.count(css(".thread")) }

test "pointing at a pot traces it back to the astrologer, until the pointer leaves" {
  tab = open_still()
  tab.hover(third_pot)
  expect tab.texts(css(".narration h2")) == ["Why the Ratnayakes miss it"]
  expect tab.texts(css(".clause:first-child")) == [
    "The Sivalingams’ milk draws a porcupine,",
    "The Weerasinghes’ milk draws a cat,",
    "The first steam of the year alerts the astrologer,",
  ]

  expect tab.texts(css(".step")) == ["3", "2", "1"]
    and tab.texts(css(".medal[data-pot='2']")) == ["3"]
  expect links_traced(tab) == 3 and tab.count(css(".timeline-pot .traced")) == 3
  tab.hover(css("h1"))
  expect links_traced(tab) == 0 and tab.is_visible("0 of 12 pots boiled over")
}

test "a late pot on a branch of its own is traced past the pots in between" {
  tab = open_still()
  tab.hover("The Gamages’ pot")
  expect links_traced(tab) == 2
  expect tab.texts(css(".clause"))[0] == "The Weerasinghes’ milk draws a wild piglet,"
}

fn number_in(tab: BrowserTab, selector: Str, attribute: Str) -> F64 {
  (tab.attribute(css(selector), attribute) else "").to_float() else panic("it isn't a number")
}

test "a trace's thread, numbers, veil, timeline and words are all for the pots in its chain" {
  set_time_limit(120s)
  seed = each(1, 308)
  (tab, day) = (open_still("/?seed={seed}"), Morning(seed))
  hearths = List.filled_by(12, pot => hearth_of(tab, day, pot))
  surnames = List.filled_by(12, pot => "{day.household(pot).family.surname}")
  for last in [0, 6, 11] {
    tab.press_in("The {surnames[last]}s’ pot", "enter")
    (chain, threads) = (day.chain.trace(last), paths_of(tab, "thread"))
    expect threads.size == chain.size
    for kind in [".medal", "mask ellipse", ".traced", ".sentences li"] {
      expect tab.count(css(kind)) == chain.size
    }

    for i, pot in chain {
      (thread, hearth, medal) = (threads[i], hearths[pot], ".medal[data-pot='{pot}']")
      lines = tab.texts(css(".sentences li:nth-child({i + 1}) .clause"))
      expect gap(thread[thread.size - 1..], hearth) < 25.0 and lines[2].contains(surnames[pot])
      if chain.get(i + 1) is some(cause) {
        expect thread[0] == hearths[cause] and lines[0].contains(surnames[cause])
        expect gap(thread, place_of(tab, "[data-pot='{pot}'] .bystander .person")) < 30.0
      }

      expect tab.texts(css(medal)) == ["{chain.size - i}"]
      expect (place_of(tab, medal) - hearth).length() < 60.0
      hole = "mask :nth-child({i + 1} of ellipse)"
      expect (Point(number_in(tab, hole, "cx"), number_in(tab, hole, "cy")) - hearth).length()
        < 60.0
      expect tab.count(css(":nth-child({pot + 1} of .timeline-pot) .traced")) == 1
    }
  }
}

test "each step of a trace blames the family whose yard the step below ends in" (
  seed: Int,
  pot: Pot,
) {
  day = Morning(seed)
  sentences = day.chain.trace(pot).map(link => story.sentence(day, link))
  for i in 1..sentences.size {
    (blamed, _) = sentences[i - 1][0].words.replace("The ", "the ").cut_text("’")
    expect sentences[i][2].words.contains(blamed)
  }
}

test "a pressed pot stays traced through scrubbing and a glance at another" {
  tab = open_still()
  tab.click(third_pot)
  scrub(tab, 4000)
  tab.hover("The Weerasinghes’ pot")
  expect links_traced(tab) == 1
  tab.hover(css("h1"))
  expect links_traced(tab) == 3 and tab.attribute(third_pot, "aria-pressed") == "true"
}

test "a second press, the cross or another morning lets go of the trace" {
  tab = open_still()
  tab.click(third_pot)
  tab.click(each(third_pot, "Stop tracing", "Another morning"))
  expect links_traced(tab) == 0
}

test "the keyboard traces a pot with Enter, and lets go with Escape" {
  tab = open_still()
  tab.press_in(third_pot, "enter")
  expect links_traced(tab) == 3
  tab.press("escape")
  expect links_traced(tab) == 0
}

test "Space keeps a pot's trace, and Space again lets go of it" {
  tab = open_still()
  tab.press_in(third_pot, "space")
  expect links_traced(tab) == 3 and tab.attribute(third_pot, "aria-pressed") == "true"
  tab.press("space")
  expect links_traced(tab) == 0 and tab.attribute(third_pot, "aria-pressed") == "false"
}

test "a finger traces a pot with one tap, and lets go with the cross" {
  tab = open_blank_tab()
  tab.add_touch_screen()
  tab.visit("/")
  tab.tap(third_pot)
  expect links_traced(tab) == 3
  tab.tap("Stop tracing")
  expect links_traced(tab) == 0
}
