// When a trace goes, the page gets shorter, and the browser would scroll back to its new end. That
// would move the picture, so a foothold keeps the page long enough to stay where it is.
import page
import ./player

const below_any_trace = 10_000.0

// The top of the window can always be this far down the page.
var top = 0.0

task follow_scrolling {
  restart on player.seed

  // After a reload or Back, Stet scrolls to where the page was as soon as it's long enough. That
  // has to be now, and not when a trace comes.
  @top = below_any_trace
  for _ in 0..2 { _ = await Window.next_frame() }
  @top = 0.0

  // It goes no lower than the picture's foot, or the window could be left with nothing in it.
  loop {
    await Window.wait_for(["scroll"])
    whole = page.rect("main") else panic("the page is always drawn")
    picture = page.rect("#picture") else panic("the picture is always drawn")
    @top = min(0.0, picture.y + picture.height) - whole.y
  }
}

pub view Foothold() { <div class="foothold" style.top="{@top}px"></div> }
