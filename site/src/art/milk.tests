// These go by the shapes on the page, and not by the scene's sums.
import test_tabs { BrowserTab, css }
import ../helpers { gap, hearth_of, open_still, paths_of, place_of, scrub }
import ../rules/cues

with test_tabs

fn area(shape: [Point]) -> F64 {
  var twice = 0.0
  for i, from in shape {
    to = shape[(i + 1) % shape.size]
    twice += from.x * to.y - to.x * from.y
  }

  twice.abs() / 2.0
}

// How many runnels go from one spot to the other, and are wide enough to see.
fn runnels_between(tab: BrowserTab, hearth: Point, spot: Point) -> Int {
  paths_of(tab, "runnel").count(runnel => {
    gap(runnel, hearth) < 20.0
      and gap(runnel, spot) < 35.0
      and area(runnel) > 12.0 * (spot - hearth).length()
  })
}

test "as each animal wakes, milk runs from the pot that's blamed to the spot where it will lap" {
  set_time_limit(120s)
  seed = each(1, 308)
  (tab, day) = (open_still("/?seed={seed}"), Morning(seed))
  for pot in 1..12 {
    cause = day.chain.cause(pot) else panic("only the first pot has no cause")
    hearth = hearth_of(tab, day, cause)
    scrub(tab, day.chain.spills_at(pot) + cues.laps)
    spot = place_of(tab, "[data-pot='{pot}'] .animal[data-state=lapping]")

    scrub(tab, day.chain.spills_at(pot) + cues.wakes)
    expect runnels_between(tab, hearth, spot) == 1
    expect paths_of(tab, "stream").any(stream => gap(stream, spot) < 35.0)
    expect (place_of(tab, "[data-pot='{pot}'] .animal[data-state=alert]") - spot).length() < 150.0

    // The milk has to get there, and isn't there from the moment that it spills.
    scrub(tab, day.chain.spills_at(cause) + 20)
    expect runnels_between(tab, hearth, spot) == 0
  }
}

test "an animal isn't drawn asleep in milk that has run to another" {
  (seed, pot) = each((4, 4), (34, 11))
  (tab, day) = (open_still("/?seed={seed}"), Morning(seed))
  scrub(tab, day.chain.spills_at(pot) + cues.wakes - 1)
  print = tab.bounding_box(css(".print"))
  parts = tab.bounding_boxes(css("[data-pot='{pot}'] .animal[data-state=asleep] path"))
  for shape in paths_of(tab, "runnel") + paths_of(tab, "stream") {
    for point in shape {
      at = Point(print.x, print.y) + point * (print.width / layout.width)
      expect not parts.any(part => {
        part.x < at.x < part.x + part.width and part.y < at.y < part.y + part.height
      })
    }
  }
}

test "milk runs from every pot that has gone, and from no other" {
  set_time_limit(120s)
  (tab, day) = (open_still("/?seed=5"), Morning(5))
  hearths = List.filled_by(12, pot => hearth_of(tab, day, pot))
  for latest in 0..12 {
    scrub(tab, day.chain.spills_at(latest) + cues.settles)
    runnels = paths_of(tab, "runnel")
    for pot, hearth in hearths {
      expect runnels.any(runnel => gap(runnel, hearth) < 20.0) == (pot <= latest)
    }
  }
}

const inks: [u8] = embed "../../inks.css"

// This is the quick check. test/paper.mjs looks at the colors that reach the screen.
test "all of the milk is printed with no ink" {
  expect inks.contains(".milk \{ fill: var(--paper) }")
  tab = open_still()
  scrub(tab, 5400)
  for kind in ["pool", "runnel", "stream"] {
    expect tab.count(css("[class='milk unlined'] > [class={kind}]")) == tab.count(css(".{kind}"))
    expect tab.count(css(".{kind}")) >= 12
  }

  in_pots = ":is(.hearth > ellipse, .froth > path)"
  expect tab.count(css("{in_pots}:is([class=milk], [class='milk fine'])")) == 12 * 3
}
