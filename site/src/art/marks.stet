// The printer's marks for things that can't be seen, such as sleep and surprise.
import math { pi }
import ../scene/carve { placed }
import ../scene/point { Point }
import ../scene/timing { arc, cycle, slowing }

pub view Snore(at: Point, time: Int) {
  age = cycle(time, 130)

  <path
    class="line in-sky bold"
    transform={placed(at + Point(8.0, -20.0) * age, size: arc(age).round_to(2))}
    d="M-5-5H5L-5 5H5"
  />
}

pub view Exclamation(at: Point) {
  <path class="yellow" transform={placed(at)} d="M-6-32H6L2-11H-2ZM0-8l4 4-4 4-4-4Z"/>
}

const flash = carve.burst(9, 17.0, 36.0)
const star = carve.burst(5, 3.0, 7.0)

// `age` goes from 0 to 1, as the bang swells and fades.
pub view Bang(at: Point, age: F64) {
  <g transform={placed(at, size: arc(age).round_to(2))}>
    <path class="yellow" d={flash}/>
    <path class="scarlet unlined" transform="scale(0.5)" d={flash}/>
  </g>
}

pub view Stars(at: Point, time: Int) {
  for i in 0..3 {
    way = Point.heading(2.0 * pi * cycle(time + 20 * i, 60))
    <path class="yellow fine" transform={placed(at + Point(19.0 * way.x, 6.0 * way.y))} d={star}/>
  }
}

// The banner's tail points down to `at`, and its words lie to the side that the speaker faces.
pub view Speech(at: Point, facing: F64, words: Str) {
  <path
    class="yellow"
    transform={placed(at, facing: facing)}
    d="M2 32 2-14H-22l-5-17 5-17H142l5 17-5 17H18Z"
  />
  <text class="speech" transform={placed(at + Point(60.0 * facing, -25.0))}>{words}</text>
}

// A handful of petals, thrown in the air.
pub view Shower(at: Point, age: F64) {
  for petal in 0..13 {
    throw = Point.heading(-0.3 - 0.21 * F64(petal)) * (125.0 + 30.0 * carve.wobble(petal))
    <path
      class="fine {if petal % 2 == 0 { "yellow" } else { "pink" }}"
      transform={placed(
        at + throw * slowing(age) + Point(0.0, 70.0 * age * age),
        size: (1.5 * arc(age)).round_to(2),
      )}
      d={star}
    />
  }
}

pub view Halo(at: Point) {
  <g class="halo" transform={placed(at)}>
    <path class="yellow fine" d={carve.burst(16, 25.0, 35.0)}/>
    <circle class="straw fine" r="23"/>
  </g>
}
