import test_tabs { BrowserTab, css, role, wait }
import ./helpers {
  framing, is_following, is_within, open_following, picture, question, scrub, start_inquiry,
  time_of,
}
import ./rules/cast { Animal, Family }

with test_tabs

// The pots and girls that a key stops on, between one control and another.
fn stops(tab: BrowserTab, key: Str, from: Str, to: Str) -> List<Text> {
  var names = List<Text>()
  tab.focus(from)
  while not tab.is_focused(to) {
    tab.press(key)
    if tab.count(css(".target:focus")) == 1 { names.push(tab.name_of(css(".target:focus"))) }
  }

  names
}

test "in a close-up, Tab stops on just the pot and the girl that are in it, and moves nothing" {
  set_time_limit(120s)
  tab = open_following(1, 390, 800)
  scrub(tab, 2700)
  before = framing(tab)
  expect stops(tab, "tab", "The village", "Another morning")
    == ["The Gamages’ pot", "Kumari Gamage"]
  expect stops(tab, "shift+tab", "Another morning", "The village")
    == ["Kumari Gamage", "The Gamages’ pot"]
  expect framing(tab) == before and is_following(tab)
  for key in ["tab", "tab", "enter"] { tab.press(key) }
  expect tab.is_visible("Kumari saw it.")
}

test "with the whole village showing, Tab stops on all 24" {
  set_time_limit(120s)
  tab = open_following(1, 390, 800)
  scrub(tab, 2700)
  expect stops(tab, "tab", "The village", "Zoom in").size == 2
  tab.click("Show all")
  wait(1s)
  all = stops(tab, "tab", "The village", "Zoom in")
  expect all.size == 24 and all[0] == "The Weerasinghes’ pot" and all[23] == "Dilini Fernando"
}

// The pots and girls that are drawn wholly in the picture.
fn in_picture(tab: BrowserTab) -> List<Text> {
  var names = List<Text>()
  frame = picture(tab)
  for i, box in tab.bounding_boxes(css(".target")) {
    if is_within(box, frame) {
      names.push(tab.name_of(css(":nth-child({i + 1} of .target)")))
    }
  }

  names
}

test "the focus stays on a girl whom the picture has left, and the keys go on working" {
  set_time_limit(120s)
  tab = open_following(1, 390, 800)
  scrub(tab, 2700)
  tab.focus("The village")
  for key in ["tab", "tab"] { tab.press(key) }
  for time in [2743, 2872, 2957, 3077, 3162] {
    tab.press("l")
    expect time_of(tab) == time and is_following(tab) and tab.is_focused("Kumari Gamage")
  }

  expect not in_picture(tab).has("Kumari Gamage")
  tab.press("tab")
  expect in_picture(tab).has(tab.name_of(css(":focus")))
}

test "a screen reader can reach the pots and girls that Tab passes over" {
  tab = open_following(1, 390, 800)
  scrub(tab, 2700)
  tab.press_in("The village", "tab")
  expect tab.count(
    css(".target[role=button]:not([inert], [inert] *, [aria-hidden], [aria-hidden] *)")
  ) == 24
  expect not in_picture(tab).has("Dilini Fernando")
  tab.press_in(role(:button, "Dilini Fernando"), "enter")
  expect tab.has_text(css(".notice"), "It’s too soon to tell about Dilini.")
}

type Move = go_to(Int) | key(Text) | drag | resize(Int, Int)

const moves: List<Move> = [
  :go_to(1500),
  :go_to(3700),
  :key("+"),
  :key("left"),
  :drag,
  :resize(932, 430),
  :key("-"),
  :key("down"),
]

fn make(tab: BrowserTab, move: Move) {
  match move {
    :go_to(time) => scrub(tab, time)
    :key(key) => tab.press_in("The village", key)
    :drag => {
      tab.finger_down(css(".zoomable-frame"), 60.0, 40.0)
      tab.finger_move(css(".zoomable-frame"), 230.0, 150.0)
      tab.finger_up()
    }
    :resize(width, height) => tab.resize(width, height)
  }

  wait(1s)
}

// test/tab.mjs presses Tab while the picture is still moving.
test "however the picture got there, Tab stops on all that's wholly in it, and on nothing else" {
  set_time_limit(180s)
  (seed, width, height) = each((2, 320, 568), (3, 568, 320), (4, 1280, 800))
  tab = open_following(seed, width, height)
  for move in moves {
    make(tab, move)
    (before, was_following, expected) = (framing(tab), is_following(tab), in_picture(tab))
    expect stops(tab, "tab", "The village", "Zoom in") == expected
    expect stops(tab, "shift+tab", "Zoom in", "The village") == expected.reversed()
    expect framing(tab) == before and is_following(tab) == was_following
  }
}

const bystanders_and_astrologer: List<Text> = [
  "Somebody’s uncle",
  "The astrologer",
  "The balloon seller",
  "The carter",
  "The coconut seller",
  "The dancer",
  "The drummer",
  "The egg lady",
  "The headman",
  "The postman",
  "The schoolboy",
  "The visiting aunt",
]

// Tab has to stop on these, in this order, and then on the twelve girls.
fn check_suspects(tab: BrowserTab, suspects: List<Text>) {
  names = stops(tab, "tab", "The village", "Zoom in")
  girls = Family.all.map(family => "{family.girl} {family.surname}")
  expect names[..suspects.size] == suspects and names[suspects.size..].sorted() == girls.sorted()
}

test "in an inquiry, Tab stops on the girls and on the kind of figure that's asked for" {
  set_time_limit(180s)
  tab = start_inquiry(5400)
  scrub(tab, 4674)
  check_suspects(tab, bystanders_and_astrologer)
  tab.press_in("The egg lady", "enter")
  tab.press("j")
  expect question(tab) == "What upset the egg lady?" and time_of(tab) == 4554
  check_suspects(tab, Animal.all.map(animal => "The {animal.called[2..]}").sorted())
  tab.press_in("The peacock", "enter")
  check_suspects(tab, Family.all.map(family => "The {family.surname}s’ pot").sorted())
}

test "in a close-up, Tab passes over the suspects that aren't wholly in the picture" {
  set_time_limit(120s)
  tab = open_following(1, 390, 800)
  tab.click("Who started it?")
  for (time, answer) in [
    (4674, "The egg lady"), (4554, "The peacock"), (4382, "The Bandaras’ pot"),
  ] {
    scrub(tab, time)
    (before, expected) = (framing(tab), in_picture(tab))
    expect expected.has(answer) and expected.size < 8
    expect stops(tab, "tab", "The village", "Zoom in") == expected and framing(tab) == before
    tab.press_in(answer, "enter")
  }
}
