import test_tabs { BoundingBox, BrowserTab, css, wait }
import ./helpers {
  is_within, open_still, press_at, question, scrub, spot_in, start_inquiry, time_of,
}
import ./rules/morning { Morning }

with test_tabs

// Whether each stroke of a figure's drawing is inside the room that its target allows.
fn fits(tab: BrowserTab, figure: Figure, drawing: Str) -> Bool {
  (print, room) =
    (tab.bounding_box(css(".layers")), targets.of_figure(Morning(1), figure, time_of(tab)))
  (corner, size) =
    (room.top_left * (print.width / layout.width), room.size() * (print.width / layout.width))
  box = BoundingBox { x: print.x + corner.x, y: print.y + corner.y, width: size.x, height: size.y }
  strokes = tab.bounding_boxes(css("{drawing} path"))
  strokes.size > 3 and strokes.all(stroke => is_within(stroke, box))
}

test "every bystander and animal is drawn inside the room that's allowed for pressing it" {
  set_time_limit(180s)
  (tab, pot) = (open_still(), each(1..12))

  // Between them, the eleven bystanders are seen all through a somersault.
  for cue in [-300, -278, -230, -205 + 2 * pot, -181 + 2 * pot, -73, 110 + 2 * pot, 150] {
    scrub(tab, Morning(1).chain.spills_at(pot) + cue)
    expect fits(tab, :bystander(pot), "[data-pot='{pot}'] .person")
    expect fits(tab, :animal(pot), "[data-pot='{pot}'] .animal")
  }
}

test "so is the astrologer" {
  tab = open_still()
  for time in [0, 57, 137, 257, 400, 480] {
    scrub(tab, time)
    expect fits(tab, :astrologer, "[data-pot='0'] .person")
  }
}

test "a peacock's tail is the peacock's, though a piglet is asleep behind it" {
  tab = start_inquiry(1200, seed: 11)
  tab.press("j")
  tab.click("The schoolboy")
  scrub(tab, 873)
  press_at(tab, spot_in(tab, css("[data-animal=piglet] [d^='M-4-7-5-18']"), 0.5, 0.6))
  wait(1s)
  expect helpers.reply(tab) == "Not the wild piglet."
  press_at(tab, spot_in(tab, css("[data-animal=peacock] .green"), 0.15, 0.7))
  wait(1s)
  expect question(tab) == "Whose milk drew the peacock?"
}

test "so is the tip of a mongoose's tail the mongoose's" {
  tab = start_inquiry(1600)
  tab.press("j")
  tab.click("The balloon seller")
  scrub(tab, 1274)
  press_at(tab, spot_in(tab, css("[data-animal=mongoose] [d^='M-46-22Q']"), 0.92, 0.15))
  wait(1s)
  expect question(tab) == "Whose milk drew the mongoose?"
}

test "a postman who tumbles in front of a girl takes a press on his face, and she one on her dress" {
  tab = start_inquiry(2400, seed: 8)
  scrub(tab, 2176)
  press_at(tab, spot_in(tab, css("[data-family=fernando] .girl [d^='M-7-2H7L17']"), 0.5, 0.5))
  wait(1s)
  expect tab.has_text(css(".notice"), "It’s too late to tell about Dilini.")
  press_at(tab, spot_in(tab, css("[data-bystander=postman] .tan"), 0.6, 0.15))
  wait(1s)
  expect question(tab) == "What upset the postman?"
}
