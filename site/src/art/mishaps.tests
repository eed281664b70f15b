// The print has to show whoever the story names. A label such as data-animal can be right over the
// wrong drawing, so these know each figure by strokes that no other has. If you redraw one of those
// strokes, look at the print, and then change its row.
import test_tabs { BrowserTab, css }
import ../helpers { gathering, open_still, place_of, scrub }

with test_tabs

// `strokes` are selectors, which each match some part of the figure.
data Likeness { words: Text, strokes: List<Text> }

fn Likeness.new(words: Str, take strokes: List<Text>) -> Likeness { Likeness { words, strokes } }

// Each has its coat's ink with its body, and then its head.
const animals_told_of = [
  Likeness("a cat,", [".orange [d^='M-16-8C']", "[d^='M-6-4-6-19']"]),
  Likeness("a dog,", [".ochre [d^='M-19-12C']", "[d^='M-6-2Q-6-13']"]),
  Likeness("a goat,", [".straw [d^='M-21-13l']", "[d^='M0-9Q-2-20']"]),
  Likeness("a monkey,", [".ochre [d^='M-15-8C']", "[d^='M-7-3Q-7-11']"]),
  Likeness("a buffalo calf,", [".gray [d^='M-25-12Q']", "[d^='M0-9Q-16-12']"]),
  Likeness("a mongoose,", [".tan [d^='M-46-22Q']", "[d^='M-4-6q-2-9']"]),
  Likeness("a monitor lizard,", [".lime [d^='M-52-16Q']", "[d^='M18-2 27-3']"]),
  Likeness("a peacock,", [".yellow [d^='M-4-4-44-4']", "[d^='M-4 6Q0 0']"]),
  Likeness("a porcupine,", [".gray [d^='M-12 0-38-3']", "[d^='M-3-9Q8-12']"]),
  Likeness("a baby elephant,", [".sky [d^='M-25-20q']", "[d^='M-6-8Q2-21']"]),
  Likeness("a wild piglet,", [".pink [d^='M-19-13c']", "[d^='M-4-7-5-18']"]),
]

const loads_told_of = [
  Likeness("drum", ["[d^='M-24-10Q']"]),
  Likeness("king coconuts", ["[d^='M0-12C17']"]),
  Likeness("kokis", ["circle.yellow[r='3.5']"]),
  Likeness("letters", ["[d^='M-14-9H14']"]),
  Likeness("umbrella", ["[d^='M-33 0C']"]),
  Likeness("kite", ["[d^='M0-26 21-7']"]),
  Likeness("balloons", ["[d^='M0 12C-24']"]),
  Likeness("hens", ["[d^='M-18-13Q']"]),
  Likeness("firecrackers", ["[d^='M-5-13H5']"]),
  Likeness("demon mask", ["circle.green[r='15.5']"]),
  Likeness("spare wheel", ["circle.ochre[r='24']"]),
]

const turban = "[d^='M11-19Q']"
const moustache = "[d*='M11-7.5Q']"
const sarong = "[d^='M-8-2H8Q12 12 11 27']"
const sari = "[d^='M-8-2H8Q12 12 11 29']"
const frock = "[d^='M-7-2H7L17']"
const shorts = "[d^='M-8-2H8l2']"

const bystanders_told_of = [
  Likeness("the drummer", [turban, ".straw > {sarong}"]),
  Likeness("the coconut seller", [moustache, ".green > {sarong}"]),
  Likeness("a visiting aunt", [".pink > {sari}"]),
  Likeness("the postman", [".ochre > {shorts}"]),
  Likeness("the headman", ["[d^='M-9-20Q']", ".straw > {sarong}"]),
  Likeness("a schoolboy", [".person[transform$=' 0.8)'] .blue > {shorts}"]),
  Likeness("the balloon seller", [".orange > {sarong}"]),
  Likeness("the egg lady", [".sky > {sari}"]),
  Likeness("somebody’s uncle", [moustache, ".blue > {sarong}"]),
  Likeness("the dancer", [turban, ".yellow > {frock}"]),
  Likeness("the carter", [turban, ".blue > {shorts}"]),
]

// Whether a figure looks like just one of these, and that's the one that the line names.
fn is_as_told(tab: BrowserTab, figure: Str, line: Str, likenesses: [Likeness]) -> Bool {
  seen =
    likenesses.filter(like => like.strokes.all(stroke => tab.count(css("{figure} {stroke}")) > 0))
  seen is [only] and line.contains(only.words)
}

test "each animal, bystander and load is drawn as the one that the story names" {
  set_time_limit(120s)
  seed = each(1, 308)
  (tab, day) = (open_still("/?seed={seed}"), Morning(seed))
  for pot in 1..12 {
    (mishap, spills_at) = ("[data-pot='{pot}']", day.chain.spills_at(pot))
    scrub(tab, spills_at + cues.wakes)
    lines = tab.texts(css(".clause"))
    expect is_as_told(tab, "{mishap} .animal", lines[0], animals_told_of)
    scrub(tab, spills_at + cues.turns)
    expect is_as_told(tab, "{mishap} .bystander", lines[1], bystanders_told_of)
    expect is_as_told(tab, "{mishap} .load", lines[2], loads_told_of)
  }
}

test "each animal opens its eyes and fells a bystander, whose load leaves for the yard" {
  set_time_limit(120s)
  (tab, day) = (open_still("/?seed=2"), Morning(2))
  for pot in 1..12 {
    (mishap, spills_at) = ("[data-pot='{pot}']", day.chain.spills_at(pot))
    (owner, load) = (css("{mishap} .person"), css("{mishap} .load"))
    pupil = css("{mishap} .animal circle.black")

    scrub(tab, spills_at + cues.wakes - 1)
    standing = tab.bounding_box(owner)
    expect tab.count(pupil) == 0 and tab.bounding_box(load).overlaps(standing)

    scrub(tab, spills_at + cues.trips)
    expect tab.count(pupil) == 1
    expect tab.bounding_box(css("{mishap} .animal")).overlaps(tab.bounding_box(owner))

    scrub(tab, spills_at)
    (sitting, passing) = (tab.bounding_box(owner), tab.bounding_box(load))
    family = tab.bounding_box(css(gathering(day, pot)))
    expect sitting.height < 0.9 * standing.height and not passing.overlaps(sitting)
    expect family.y < passing.y + passing.height / 2.0 < family.y + family.height
  }
}

// scene/flood.tests keeps the milk out of this much room.
test "no sleeping animal is drawn longer or taller than the room that's allowed for it" {
  tab = open_still()
  print = tab.bounding_box(css(".print"))
  scale = layout.width / print.width
  for pot in 1..12 {
    animal = "[data-pot='{pot}'] .animal[data-state=asleep]"
    (bed, box) = (place_of(tab, animal), tab.bounding_box(css(animal)))
    (left, top) = ((box.x - print.x) * scale, (box.y - print.y) * scale)
    expect bed.x - 64.0 < left and left + box.width * scale < bed.x + 64.0 and bed.y - 56.0 < top
  }
}

test "her print has the load that turned her family's heads" {
  tab = open_still()
  scrub(tab, 2700)
  line = tab.texts(css(".clause"))[2]
  tab.click("Kumari Gamage")
  expect is_as_told(tab, ".prize", line, loads_told_of)
}

test "each family has just one small girl in plaits, with nobody drawn over her" {
  tab = open_still("/?seed={each(1, 308)}")
  plaits = "[d*='M-11-19Q']"
  expect tab.count(css(plaits)) == 12 and tab.count(css(".girl")) == 12
  expect tab.count(css(".gathering .girl[transform$=' 0.8)']:last-child {plaits}")) == 12
}
