// The printer's marks for things that can't be seen, such as sleep and surprise.
import ../scene/carve { placed }
import ../scene/point { Point }
import ../scene/timing { arc, cycle }

pub view Snore(at: Point, time: Int) {
  age = cycle(time, 130)

  <path
    class="line in-sky bold"
    transform={placed(at + Point(8.0, -20.0) * age, size: arc(age).round_to(2))}
    d="M-5-5H5L-5 5H5"
  />
}

pub view Exclamation(at: Point) {
  <path class="yellow" transform={placed(at)} d="M-6-32H6L2-11H-2ZM0-8l4 4-4 4-4-4Z"/>
}
