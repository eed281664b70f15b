import test_tabs { BoundingBox, BrowserTab, css }
import ./helpers { is_within, open_still, scrub, time_of }
import ./rules/morning { Morning }

with test_tabs

// Whether each stroke of a figure's drawing is inside the room that its target allows.
fn fits(tab: BrowserTab, figure: Figure, drawing: Str) -> Bool {
  (print, room) =
    (tab.bounding_box(css(".layers")), targets.of_figure(Morning(1), figure, time_of(tab)))
  (corner, size) =
    (room.top_left * (print.width / layout.width), room.size() * (print.width / layout.width))
  box = BoundingBox { x: print.x + corner.x, y: print.y + corner.y, width: size.x, height: size.y }
  strokes = tab.bounding_boxes(css("{drawing} path"))
  strokes.size > 3 and strokes.all(stroke => is_within(stroke, box))
}

test "every bystander and animal is drawn inside the room that's allowed for pressing it" {
  set_time_limit(180s)
  (tab, pot) = (open_still(), each(1..12))

  // Between them, the eleven bystanders are seen all through a somersault.
  for cue in [-300, -278, -230, -205 + 2 * pot, -181 + 2 * pot, -73, 110 + 2 * pot, 150] {
    scrub(tab, Morning(1).chain.spills_at(pot) + cue)
    expect fits(tab, :bystander(pot), "[data-pot='{pot}'] .person")
    expect fits(tab, :animal(pot), "[data-pot='{pot}'] .animal")
  }
}

test "so is the astrologer" {
  tab = open_still()
  for time in [0, 57, 137, 257, 400, 480] {
    scrub(tab, time)
    expect fits(tab, :astrologer, "[data-pot='0'] .person")
  }
}
