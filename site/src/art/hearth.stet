// A new clay pot on three bricks, and the milk that climbs out of it.
import ../rules/cues { Cue }
import ../scene/carve { placed, wobble }
import ../scene/point { Point, tenths }
import ../scene/timing { arc, cycle, progress, slowing, smooth, sway }

const rim = -52.0

pub view Hearth(cue: Cue, seconds_steaming: Int) {
  <Steam cue={cue} seconds_steaming={seconds_steaming}/>
  <path class="brown" d="M-27 3-25-14h14L-10 3ZM10 3 11-14H25L27 3ZM-9 8 0-3 9 8 5 9 0 3-5 9Z"/>
  <path class="orange bold" d="M-14-45C-36-32-27-11 0-11S36-32 14-45l5-7h-38Z"/>
  <path class="black unlined" d="M-25-25Q0-13 25-25Q20-11 0-11T-25-25Z"/>
  <path class="line fine" d="M-14-45H14M-23-36H23M-23-36l5 6 4-6 5 6 4-6 5 6 5-6 4 6 5-6 4 6 5-6"/>
  <g transform="skewX({(9.0 * sway(cue, 34)).round()})">
    <path
      class="yellow fine"
      d="M-8 1Q-15-8-9-18Q-7-12-4-12Q-5-20 1-27Q2-16 6-13Q9-15 9-19Q16-8 8 1Z"
    />
    <path class="scarlet unlined" d="M-4 1Q-6-6 0-13Q7-5 4 1Z"/>
  </g>
  <ellipse class="milk" cy={rim} rx="19" ry="5"/>
  if cues.milk(cue) != :warming { <Froth cue={min(cue, cues.cheers)}/> }
}

const wisp_life = 160

view Steam(cue: Cue, seconds_steaming: Int) {
  for wisp in 0..2 {
    // No wisp is older than the steam itself, so the first ones grow from nothing too.
    age = cycle(cue + 80 * wisp, wisp_life)
    if age * F64(wisp_life) > F64(seconds_steaming) { continue }
    <path
      class="line in-sky bold"
      transform={placed(
        Point(12.0 * F64(wisp) - 6.0, rim - 6.0 - 44.0 * age),
        size: arc(age).round_to(2),
      )}
      d="M0 0c-9-8 9-13 5-22c-3-6-11-3-9 2"
    />
  }
}

// The froth swells to a dome, pours down the sides, and then sinks back to a cap.
view Froth(cue: Cue) {
  sunk = progress(cue, cues.settles, cues.cheers)
  swell = smooth(progress(cue, cues.rises, cues.spills)) - 0.4 * sunk
  radius = Point(15.0 + 11.0 * swell, 2.0 + 19.0 * swell)
  middle = Point(0.0, rim - 16.0 * swell)

  <g class="froth" data-milk={cues.milk(cue)}>
    if cue >= cues.spills {
      pour = 0.3 + 0.7 * slowing(progress(cue, cues.spills, 14)) - 0.5 * sunk
      <path
        class="milk fine"
        transform="translate(0 {rim}) scale({(1.0 - 0.26 * sunk).round_to(2)} {pour.round_to(2)})"
        d="M-20 0C-36 12-31 36-38 58h16C-24 44-22 26-16 20q4-2 4 8q4 8 7-1q0-13 5-12t4 7q4 7 7-1q2-6 6 0C23 30 24 44 22 58H38C31 36 36 12 20 0Z"
      />
    }
    <path
      class="milk"
      d={carve.scallops(
        carve.oval(middle, radius, 11, angle => 1.0 + 0.07 * (3.0 * angle + F64(cue) / 6.0).sin())
      )}
    />
    for bubble in 0..5 {
      at = middle + Point(radius.x * 0.3 * F64(bubble - 2), radius.y * 0.6 * wobble(bubble + 4))
      <circle
        class="line fine in-blue"
        cx={tenths(at.x)}
        cy={tenths(at.y)}
        r={tenths(swell * (1.5 + 2.5 * cycle(cue + 9 * bubble, 32)))}
      />
    }
  </g>
}
