import test_tabs { BoundingBox, BrowserTab, css, open_blank_tab, open_tab }
import ./rules/inquiry { Figure }
import ./rules/morning { Morning }
import ./scene/layout
import ./scene/point { Point }

// Screens that people have, for checks that are too slow to make in each of test/windows.json.
const upright_phones: List<(Int, Int)> = [(320, 568), (390, 800)]
pub const sideways_phones: List<(Int, Int)> = [(568, 320), (844, 390), (932, 430)]
const larger_screens: List<(Int, Int)> = [(820, 1180), (1180, 820), (1280, 800), (1366, 640)]
pub const screens = upright_phones + sideways_phones + larger_screens

pub fn open_still(address: Str = "/") -> BrowserTab {
  tab = open_tab(address)
  tab.set_frame_rate(5)
  tab.click("Pause")
  tab
}

pub fn open_following(seed: Int, width: Int, height: Int, is_touch: Bool = true) -> BrowserTab {
  tab = open_blank_tab()
  tab.resize(width, height)
  if is_touch { tab.add_touch_screen() }
  tab.visit("/?seed={seed}")
  tab.set_frame_rate(5)
  tab.click("Pause")
  if min(width, height) >= 500 { tab.click("Follow closely") }
  tab
}

pub fn scrub(tab: BrowserTab, time: Int) { tab.type("Time of morning", "{time}") }

pub fn time_of(tab: BrowserTab) -> Int {
  tab.value("Time of morning").to_int() else panic("the slider has no number")
}

pub fn is_following(tab: BrowserTab) -> Bool {
  pressed = tab.attribute("Follow closely", "aria-pressed")
  expect pressed == "true" or pressed == "false"
  pressed == "true"
}

// A spot of the window, which is given as shares of the width and height of something's box.
pub fn spot_in(tab: BrowserTab, target: Str, across: F64 = 0.5, down: F64 = 0.5) -> Point {
  box = tab.bounding_box(target)
  Point(box.x + across * box.width, box.y + down * box.height)
}

// The spot of the window where a point of the print is drawn.
pub fn spot_of(tab: BrowserTab, point: Point) -> Point {
  spot_in(tab, css(".layers"), point.x / layout.width, point.y / layout.height)
}

// Presses a spot of the window, whatever is there. Unlike `click` and `tap`, this never scrolls.
pub fn press_at(tab: BrowserTab, spot: Point, is_touch: Bool = false) {
  page = tab.bounding_box(css("body"))
  if is_touch {
    tab.finger_down(css("body"), spot.x - page.x, spot.y - page.y)
    tab.finger_up()
  } else {
    tab.point_at(css("body"), spot.x - page.x, spot.y - page.y)
    tab.pointer_down()
    tab.pointer_up()
  }
}

pub fn start_inquiry(time: Int, seed: Int = 1) -> BrowserTab {
  tab = open_still("/?seed={seed}")
  scrub(tab, time)
  tab.click("Who started it?")
  tab
}

pub fn notice(tab: BrowserTab) -> Text { tab.texts(css(".notice p")).join("") }

// This only sees words that a screen reader would be told of.
pub fn question(tab: BrowserTab) -> Text { tab.texts(css("[role=status] .question")).join("") }

pub fn reply(tab: BrowserTab) -> Text { tab.texts(css("[role=status] .reply")).join("") }

// What a figure's room is called.
pub fn label_of(day: Morning, figure: Figure) -> Text {
  name = inquiry.name(day, figure)
  "{name[..1].upper_ascii()}{name[1..]}"
}

pub fn pick_at(tab: BrowserTab, time: Int, figure: Str) {
  scrub(tab, time)
  tab.click(figure)
}

// In the first morning she's Kumari Gamage, of the middle row, whose pot spills at 7:15.
pub const witness = "Kumari Gamage"

pub fn find_her(tab: BrowserTab) { pick_at(tab, 2700, witness) }

pub fn picture(tab: BrowserTab) -> BoundingBox { tab.bounding_box(css(".zoomable-frame")) }

pub fn window(width: Int, height: Int) -> BoundingBox {
  BoundingBox { x: 0.0, y: 0.0, width: F64(width), height: F64(height) }
}

pub fn is_within(inner: BoundingBox, outer: BoundingBox) -> Bool {
  outer.x <= inner.x <= outer.x + outer.width - inner.width
    and outer.y <= inner.y <= outer.y + outer.height - inner.height
}

// Whether the picture, the timeline and an inquiry's words are in the window, and clear of each
// other.
pub fn is_all_in_sight(tab: BrowserTab, width: Int, height: Int) -> Bool {
  parts = tab.bounding_boxes(css(".zoomable-frame, .timeline, .inquiry :is(header, p)"))
  parts.size >= 4 and parts.all(part => {
    is_within(part, window(width, height)) and parts.count(other => other.overlaps(part)) == 1
  })
}

pub fn buttons(tab: BrowserTab) -> List<BoundingBox> { tab.bounding_boxes(css("button")) }

// Whether all that matches is wholly in the picture, and clear of the buttons.
pub fn shows(tab: BrowserTab, selector: Str) -> Bool {
  (frame, covers) = (picture(tab), buttons(tab))
  tab.bounding_boxes(css(selector)).all(box => {
    is_within(box, frame) and not covers.any(cover => cover.overlaps(box))
  })
}

// Where the print lies in its frame, and how large, however far the page has scrolled.
pub fn framing(tab: BrowserTab) -> List<F64> {
  (print, frame) = (tab.bounding_box(css(".layers")), picture(tab))
  [print.x - frame.x, print.y - frame.y, print.width].map(pixels => pixels.round_to(1))
}

pub fn gathering(day: Morning, pot: Int) -> Text {
  "[data-family={day.household(pot).family.name}]"
}

// Reads "X Y".
fn point_in(text: Str) -> Point? {
  (x, y) = text.cut(' ')
  Point(try x.to_float(), try (try y).to_float())
}

// Where a drawing stands on the print. Its transform begins "translate(X Y)".
pub fn place_of(tab: BrowserTab, selector: Str) -> Point {
  transform = tab.attribute(css(selector), "transform") else panic("it has no transform")
  (place, _) = (transform.strip_prefix("translate(") else "").cut(')')
  point_in(place) else panic("its transform has another form")
}

// The points of each path that has this class. The paths have to share a parent.
pub fn paths_of(tab: BrowserTab, class: Str) -> List<List<Point>> {
  List.filled_by(tab.count(css(".{class}")), i => {
    path = tab.attribute(css(":nth-child({i + 1} of .{class})"), "d") else panic("it isn't a path")
    spaced = path.replace("M", " ").replace("L", " ").replace("Q", " ").replace("Z", " ")
    numbers = spaced.words().list().map(word => word.to_float() else panic("it has other commands"))
    List.filled_by(numbers.size / 2, at => Point(numbers[2 * at], numbers[2 * at + 1]))
  })
}

// How near a path's points come to a spot.
pub fn gap(path: [Point], spot: Point) -> F64 {
  path.map(point => (point - spot).length()).min() else panic("the path is empty")
}

pub fn hearth_of(tab: BrowserTab, day: Morning, pot: Int) -> Point {
  place_of(tab, "{gathering(day, pot)} .hearth")
}
