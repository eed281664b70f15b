import test_tabs { BrowserTab, css, wait }
import ./helpers { open_still, pick_at, question, reply, scrub, start_inquiry, time_of }

with test_tabs

test "starting lets go of a trace, and pauses where the last family's last line stops" {
  tab = open_still()
  scrub(tab, 5400)
  tab.click("The Kandiahs’ pot")
  expect tab.count(css(".thread")) == 7
  tab.click("Who started it?")
  expect tab.count(css(".thread, .veil, .medal, .traced, .clause")) == 0
  expect time_of(tab) == 4759 and tab.texts(css(".clock")) == ["7:49 a.m."]
  expect tab.is_visible("Play") and question(tab) == "Who distracted the Fernandos?"
}

test "an inquiry is into the morning's last family until a pot has gone, and stops the playing" {
  (from, time, family) =
    each((0, 4759, "Fernandos"), (329, 4759, "Fernandos"), (330, 342, "Weerasinghes"))

  tab = open_still()
  scrub(tab, from)
  tab.click("Play")
  tab.click("Who started it?")
  expect time_of(tab) == time and tab.is_visible("Play")
  expect question(tab) == "Who distracted the {family}?"
}

test "the status is there before the first question, so that a screen reader is told of it" {
  expect open_still().count(css(".inquiry [role=status]")) == 1
}

fn names_an_answer(tab: BrowserTab) -> Bool {
  ["egg lady", "peacock", "Bandaras"].any(answer => tab.has_text(css("main"), answer))
}

test "no words name the Fernandos' causes, at any time of the morning" {
  set_time_limit(120s)
  tab = open_still()
  scrub(tab, 4759)
  expect names_an_answer(tab)
  tab.click("Who started it?")
  for time in 0..=5400 by 200 {
    scrub(tab, time)
    expect not names_an_answer(tab) and question(tab) == "Who distracted the Fernandos?"
  }
}

test "pointing at a pot or pressing it traces nothing" {
  tab = start_inquiry(5400)
  pot = helpers.place_of(tab, "[data-family=fernando] .hearth")
  tab.point_at(css(".overlay"), pot.x, pot.y - 35.0)
  expect tab.count(css(".thread, .veil, .clause")) == 0
  tab.pointer_down()
  tab.pointer_up()
  expect tab.count(css(".thread, .veil, .clause")) == 0
}

const go_earlier = "Yes, but catch them in the act. Go earlier."
const go_later = "Yes, but catch them in the act. Go later."

test "the right bystander has to be caught in the act, and the froth stays where it is" {
  tab = start_inquiry(5400)
  pick_at(tab, 4747, "The egg lady")
  expect reply(tab) == go_earlier and time_of(tab) == 4747
  pick_at(tab, 4541, "The egg lady")
  expect reply(tab) == go_later and question(tab) == "Who distracted the Fernandos?"
  time = each(4542, 4746)
  pick_at(tab, time, "The egg lady")
  expect question(tab) == "What upset the egg lady?" and reply(tab) == "" and time_of(tab) == time
}

test "a reply goes once the time changes, and doesn't come back" {
  tab = start_inquiry(5400)
  pick_at(tab, 4674, "The postman")
  expect reply(tab) == "Not the postman."
  for time in [4675, 4674] {
    scrub(tab, time)
    expect reply(tab) == ""
  }
}

test "a reply also goes with its question, though the time hasn't changed" {
  tab = start_inquiry(5400)
  pick_at(tab, 4674, "The postman")
  tab.click(each("The egg lady", "Give up"))
  expect reply(tab) == ""
}

test "a pick stops the morning, so that its reply can be read" {
  tab = start_inquiry(5400)
  tab.click("Play")
  wait(1s)
  tab.press_in("The postman", "space")
  stopped_at = time_of(tab)
  wait(1s)
  expect stopped_at > 4759 and time_of(tab) == stopped_at and reply(tab) == "Not the postman."
}

test "the animal and then the pot have to be caught in the act too" {
  set_time_limit(120s)
  (animal_time, pot_time) = each((4457, 4300), (4581, 4439))
  tab = start_inquiry(5400)
  pick_at(tab, 4674, "The egg lady")
  for (figure, too_late, too_soon, time, next) in [
    ("The peacock", 4582, 4456, animal_time, "Whose milk drew the peacock?"),
    ("The Bandaras’ pot", 4440, 4299, pot_time, "Who distracted the Bandaras?"),
  ] {
    pick_at(tab, too_late, figure)
    expect reply(tab) == go_earlier
    pick_at(tab, too_soon, figure)
    expect reply(tab) == go_later
    pick_at(tab, time, figure)
    expect question(tab) == next
  }
}

test "a mishap gets its sentence and its thread with its third answer, and keeps them" {
  set_time_limit(120s)
  tab = start_inquiry(5400)
  pick_at(tab, 4674, "The egg lady")
  pick_at(tab, 4554, "The peacock")
  expect tab.count(css(".thread, .clause")) == 0
  pick_at(tab, 4382, "The Bandaras’ pot")
  thread = helpers.paths_of(tab, "thread")
  for time in [4382, 0, 5400] {
    scrub(tab, time)
    expect tab.texts(css(".clause")) == [
      "The Bandaras’ milk draws a peacock,",
      "which flusters the egg lady,",
      "whose hens flap through the Fernandos’ yard,",
      "and their milk boils over behind their backs.",
    ]

    expect tab.count(css(".veil, .medal, .step, .traced")) == 0
    expect thread.size == 1 and helpers.paths_of(tab, "thread") == thread
  }

  tab.click("Give up")
  expect helpers.paths_of(tab, "thread")[..1] == thread
}

test "giving up keeps the whole trace, and Escape doesn't give up" {
  tab = start_inquiry(5400)
  tab.press("escape")
  expect question(tab) == "Who distracted the Fernandos?"
  tab.click("Give up")
  expect tab.count(css(".step")) == 8 and tab.is_visible("Why the Fernandos miss it")
  expect tab.attribute("The Fernandos’ pot", "aria-pressed") == "true" and question(tab) == ""
}

test "another morning or a reload forgets an inquiry" {
  tab = start_inquiry(5400)
  if each(true, false) { tab.click("Another morning") } else { tab.reload() }
  expect question(tab) == "" and tab.is_visible("0 of 12 pots boiled over")
  tab.click("The Silvas’ pot")
  expect tab.is_visible("Why the Silvas miss it")
}

test "going back to a morning doesn't bring its inquiry back" {
  tab = start_inquiry(5400)
  tab.click("Another morning")
  tab.back()
  expect tab.is_visible("Morning no. 1") and question(tab) == ""
}

const conclusion = "The astrologer started it. He only meant to help."

fn status(tab: BrowserTab) -> List<Text> { tab.texts(css(".inquiry [role=status] p")) }

fn solve_the_gamages(tab: BrowserTab) {
  pick_at(tab, 2658, "The schoolboy")
  pick_at(tab, 2538, "The wild piglet")
  pick_at(tab, 342, "The Weerasinghes’ pot")
  pick_at(tab, 257, "The astrologer")
}

test "catching the astrologer counts the wrong picks, and keeps the trace until Escape" {
  set_time_limit(120s)
  tab = start_inquiry(2800)
  expect time_of(tab) == 2743 and question(tab) == "Who distracted the Gamages?"
  pick_at(tab, 2658, "The schoolboy")
  pick_at(tab, 2538, "The wild piglet")
  pick_at(tab, 2378, "The Heraths’ pot")
  expect reply(tab) == "Not the Heraths’ pot."
  pick_at(tab, 342, "The Weerasinghes’ pot")
  tab.click("The astrologer")
  expect reply(tab) == go_earlier
  pick_at(tab, 257, "The astrologer")
  expect status(tab) == [conclusion, "1 wrong pick."] and time_of(tab) == 257
  expect tab.is_visible("Why the Gamages miss it") and tab.texts(css(".step")) == ["2", "1"]
  expect tab.count(css(".veil")) == 1 and tab.count(css(".thread")) == 2
  tab.press("escape")
  expect status(tab) == [] and tab.count(css(".thread")) == 0
}

test "the conclusion outlasts scrubbing and a glance at another pot, and goes for good with its trace" {
  set_time_limit(120s)
  tab = start_inquiry(2800)
  solve_the_gamages(tab)
  scrub(tab, 5400)
  tab.hover("The Silvas’ pot")
  tab.hover(css("h1"))
  expect status(tab) == [conclusion, "No wrong picks."]
  tab.click(each("Stop tracing", "The Gamages’ pot", "The Silvas’ pot", "Another morning"))
  expect status(tab) == []
  tab.press_in("The Gamages’ pot", "enter")
  expect tab.is_visible("Why the Gamages miss it") and status(tab) == []
}

test "the hunt for the girl goes on in an inquiry, and picking one is never a wrong pick" {
  set_time_limit(120s)
  tab = start_inquiry(2800)
  pick_at(tab, 2658, "Hiruni Weerasinghe")
  expect tab.has_text(css(".notice"), "It’s too late to tell about Hiruni.") and reply(tab) == ""
  tab.click("Kumari Gamage")
  expect tab.is_visible("Kumari saw it.")
  tab.press("escape")
  expect not tab.is_visible("Kumari saw it.") and question(tab) == "Who distracted the Gamages?"
  solve_the_gamages(tab)
  expect status(tab) == [conclusion, "No wrong picks."]
}

test "starting again begins afresh, and giving up never says who started it" {
  set_time_limit(120s)
  tab = start_inquiry(2800)
  pick_at(tab, 2658, "The postman")
  tab.click("The schoolboy")
  tab.click("Give up")
  expect status(tab) == [] and tab.count(css(".step")) == 2
  for _ in 0..2 {
    scrub(tab, 2800)
    tab.click("Who started it?")
    expect status(tab) == ["Who distracted the Gamages?"]
    solve_the_gamages(tab)
    expect status(tab) == [conclusion, "No wrong picks."]
  }

  scrub(tab, 2800)
  tab.click("Who started it?")
  tab.click("Give up")
  expect status(tab) == [] and tab.is_visible("Why the Gamages miss it")
}
