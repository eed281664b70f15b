// Where on the print Tab may stop. It keeps to what's wholly in the picture, and will stay there.
import ./lens
import ./scene/area { Area }

// What was framed when Tab was last pressed.
var bounds: List<Area> = []

// Call this as Tab goes down, which is before the browser moves the focus.
pub fn measure() { @bounds = lens.framed() }

pub fn allows(room: Area) -> Bool { @bounds.all(framed => framed.holds(room)) }
