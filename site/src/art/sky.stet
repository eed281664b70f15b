// The top of the print, where the sun climbs as the morning goes by.
import ../rules/clock { Time }
import ../scene/carve { gouge, placed, wobble }
import ../scene/layout { horizon, width }
import ../scene/point { Point }
import ../scene/timing { progress, slowing, sway }
import ./plants { Bush, Palm }

pub view Sky(time: Time) {
  <linearGradient id="dawn" x2="0" y2="1">
    <stop stop-color="#c2482b"/>
    <stop offset="0.6" stop-color="#e9ad35"/>
  </linearGradient>
  <rect class="unlined" fill="url(#dawn)" width={width} height={horizon + 2.0}/>
  <path class="straw unlined" transform="translate({-F64(time) / 40.0})" d={clouds}/>
  <Sun time={time}/>
  for koha in 0..5 { <Koha number={koha} time={time}/> }
}

const clouds = List
  .filled_by(46, i => {
    from = Point(43.0 * F64(i), 58.0 + 46.0 * wobble(i + 70))
    gouge(from, from + Point(130.0 + 60.0 * wobble(i), 0.0), 3.2)
  })
  .join("")

const sun_rays = carve.burst(18, 37.0, 58.0)

view Sun(time: Time) {
  at = Point(470.0, 108.0).toward(Point(640.0, 62.0), slowing(progress(time, 0, clock.end)))

  <g class="sun" transform={placed(at)}>
    <path class="scarlet" transform="rotate({F64(time) / 20.0})" d={sun_rays}/>
    <circle class="yellow" r="33"/>
    <path class="line" d="M-23-12q10-8 19 0V4q4 4 8 0V-12q9-8 19 0M-11 14q11 10 22 0"/>
    <path class="black unlined" d="M-22-4q7-7 14 0q-7 4-14 0ZM8-4q7-7 14 0q-7 4-14 0Z"/>
  </g>
}

// The koha is the cuckoo whose call announces the New Year.
view Koha(number: Int, time: Time) {
  x = (F64(time) * 0.45 + 760.0 + 47.0 * F64(number)).floor_mod(width + 80.0) - 40.0
  wing = point.tenths(13.0 * sway(time + 11 * number, 44))

  <path
    class="black fine"
    transform={placed(Point(x, 42.0 + 20.0 * wobble(number + 3)))}
    d="M-19-2-6-1Q4-5 10-3l6 2-6 2Q0 6-7 2l-12 2ZM-4 0-7 {wing} 5 0Z"
  />
}

// Each hill is its middle, its half width and its height.
const far_hills = [
  (120.0, 250.0, 92.0), (830.0, 260.0, 70.0), (1130.0, 210.0, 122.0), (1740.0, 260.0, 90.0),
]

const near_hills = [
  (320.0, 210.0, 54.0), (660.0, 200.0, 34.0), (980.0, 180.0, 46.0), (1450.0, 270.0, 52.0),
]

pub view Horizon() {
  for i, (x, reach, rise) in far_hills key i {
    <g class="blue"><Hill x={x} reach={reach} rise={rise}/></g>
  }
  <Dagoba/>
  for i, (x, reach, rise) in near_hills key i {
    <g class="green"><Hill x={x} reach={reach} rise={rise}/></g>
  }

  // There's a gap in the palms where the sun comes up.
  for i in 0..17 if i is not 4 | 5 {
    at = Point(30.0 + 112.0 * F64(i) + 40.0 * wobble(i), horizon + 4.0)
    <Palm at={at} facing={wobble(i + 9).sign()} size={0.4 + 0.08 * wobble(i + 30)}/>
  }
  for i in 0..47 {
    <Bush at={Point(40.0 * F64(i), horizon + 5.0 * wobble(i))} salt={i}/>
  }
}

view Hill(x: F64, reach: F64, rise: F64) {
  peak = Point(x, horizon - rise)
  gullies = List.filled_by(11, i => {
    foot = Point(x + reach * 0.12 * F64(i - 5), horizon)
    gouge(peak.toward(foot, 0.3 + 0.14 * wobble(i)), foot, 2.4, bow: F64(5 - i))
  })

  <path d="M{x - reach} {horizon}c{reach * 0.5} -12 {reach * 0.75} {-rise} {reach} {-rise}s{reach * 0.5} {rise - 12.0} {reach} {rise}Z"/>
  <path class="black unlined" d={gullies.join("")}/>
}

view Dagoba() {
  <g transform="translate(1450 104)">
    <path class="straw" d="M-30-10C-34-56 34-56 30-10ZM-8-44v-10H8v10ZM-5-54 0-86 5-54Z"/>
    <path class="straw" d="M-35-4v-7H35v7ZM-41 4v-8H41v8Z"/>
  </g>
}
