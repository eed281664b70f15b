// What each bystander carries, and how it behaves once it's loose.
import ../rules/cast { Bystander }
import ../rules/cues { Cue }
import ../scene/carve
import ../scene/point { Point }
import ../scene/timing { arc, cycle, progress, slowing, smooth, sway }

pub type Grip = in_front | on_head | aloft
type Gait = rolls | bounces | floats | flaps

pub data Load { grip: Grip, gait: Gait, radius: F64, pieces: Int = 1 }

pub table of(bystander: Bystander) -> Load {
  :drummer        => Load { grip: :in_front, gait: :rolls, radius: 21.0 }
  :coconut_seller => Load { grip: :on_head, gait: :bounces, radius: 12.0, pieces: 3 }
  :aunt           => Load { grip: :in_front, gait: :rolls, radius: 13.0, pieces: 3 }
  :postman        => Load { grip: :in_front, gait: :floats, radius: 9.0, pieces: 3 }
  :headman        => Load { grip: :aloft, gait: :floats, radius: 24.0 }
  :schoolboy      => Load { grip: :aloft, gait: :floats, radius: 24.0 }
  :balloon_seller => Load { grip: :aloft, gait: :floats, radius: 30.0, pieces: 3 }
  :egg_lady       => Load { grip: :on_head, gait: :flaps, radius: 14.0, pieces: 3 }
  :uncle          => Load { grip: :in_front, gait: :bounces, radius: 9.0, pieces: 3 }
  :dancer         => Load { grip: :in_front, gait: :bounces, radius: 20.0 }
  :carter         => Load { grip: :in_front, gait: :rolls, radius: 25.0 }
}

table held_at(grip: Grip) -> Point {
  :in_front => Point(24.0, -42.0)
  :on_head  => Point(0.0, -105.0)
  :aloft    => Point(22.0, -100.0)
}

const heap = [Point(10.0, 0.0), Point(-10.0, 2.0), Point(0.0, -16.0)]

// Where a piece is, measured from the ground below it, for someone who faces right.
pub fn Load.offset(self, piece: Int, cue: Cue) -> Point {
  in_heap = if @pieces == 1 { Point {} } else { heap[piece] }
  toss = progress(cue, cues.trips, cues.trips + 44)
  loose = in_heap * 1.4 - Point(0.0, @radius + @clearance(cue + 13 * piece) * liveliness(cue))
  (held_at(@grip) + in_heap).toward(loose, toss) - Point(0.0, 44.0 * arc(toss))
}

fn Load.clearance(self, cue: Cue) -> F64 {
  match @gait {
    :rolls => 3.0 * arc(cycle(cue, 17))
    :bounces => 36.0 * arc(cycle(cue, 38))
    :floats => 44.0 + 14.0 * sway(cue, 80)
    :flaps => 20.0 * arc(cycle(cue, 22))
  }
}

// In degrees.
pub fn Load.tilt(self, piece: Int, cue: Cue) -> F64 {
  if cues.load(cue) == :carried { return 5.0 * sway(cue + 20 * piece, 70) }
  match @gait {
    :rolls | :bounces =>
      (1090.0 + 50.0 * F64(piece)) * slowing(progress(cue, cues.trips, cues.lands))
    :floats => 34.0 * sway(min(cue, cues.lands) + 25 * piece, 90)
    :flaps => 22.0 * sway(cue + 5 * piece, 14) * liveliness(cue)
  }
}

// This fades from 1 to 0 as the load comes to rest.
fn liveliness(cue: Cue) -> F64 { 1.0 - smooth(progress(cue, cues.spills, cues.lands)) }

const kokis = carve.scallops(carve.oval(Point {}, Point(11.0, 11.0), 8, _ => 1.0))
const spokes = "M-20 0H20M0-20V20M-14-14 14 14M-14 14 14-14"

// One piece of a load, with its middle at the origin.
pub view Piece(bystander: Bystander, piece: Int) {
  match bystander {
    :drummer => {
      <path class="yellow" d="M-24-10Q0-24 24-10V10Q0 24-24 10Z"/>
      <path class="scarlet" d="M-6-17H6V17H-6Z"/>
      <path class="line fine" d="M-24-9 24-5-24-1 24 3-24 7 24 10"/>
      <path class="straw" d="M-24-11q-7 11 0 22q5-11 0-22ZM24-11q7 11 0 22q-5-11 0-22Z"/>
    }
    :coconut_seller => {
      <path class="yellow" d="M0-12C17-12 14 8 0 14-14 8-17-12 0-12Z"/>
      <path class="orange unlined" d="M3-10C15-7 9 7 1 12Q8 0 3-10Z"/>
      <path class="green fine" d="M-6-11 0-16 6-11 0-8Z"/>
    }
    :aunt => {
      <path class="yellow" d={kokis}/>
      <path class="line bold" transform="scale(0.5)" d={spokes}/>
      <circle class="yellow fine" r="3.5"/>
    }
    :postman => {
      <path class="straw" d="M-14-9H14V9H-14ZM-14-9H14L0 2Z"/>
      <circle class="scarlet fine" cy="2" r="3"/>
    }
    :headman => {
      <path class="line bold" d="M0-28V26q-4 7-8 0"/>
      <path class="yellow" d="M-33 0C-30-30 30-30 33 0q-9-6-17 0q-8-6-16 0q-8-6-16 0q-8-6-17 0Z"/>
      <path class="scarlet" d="M0-22Q-15-16-16 0q8-6 16 0ZM0-22Q15-16 16 0q8-6 17 0Q28-22 0-22Z"/>
    }
    :schoolboy => {
      <path class="line in-yellow bold" d="M0 20q-10 12-16 2t-16 4t-14 0"/>
      <path class="yellow" d="M0-26 21-7 0 22-21-7Z"/>
      <path class="scarlet" d="M0-26V22L-21-7H21Z"/>
    }
    :balloon_seller => {
      <path class="line in-straw fine" d="M0 12q-4 9 0 20"/>
      <path
        class={match piece {
          0 => "yellow"
          1 => "sky"
          else => "pink"
        }}
        d="M0 12C-24 0-12-18 0-18S24 0 0 12l3 4h-6Z"
      />
    }
    :egg_lady => {
      <path class="scarlet fine" d="M6-15q-1-7 3-4q3-5 4 0q4-1 1 5l5 3-5 2ZM-2 8v6h5V8Z"/>
      <path class="straw" d="M-18-13Q-8-9-6-4H3Q3-17 11-16T14-4Q13 10 0 10-15 9-18-13Z"/>
      <path class="orange fine" d="M6 0Q0-9-11-6Q-6 8 6 0Z"/>
      <circle class="black" cx="10" cy="-11" r="0.7"/>
    }
    :uncle => {
      <path class="line in-straw" d="M0-12q1-7 7-7"/>
      <path class="pink" d="M-5-13H5V13H-5Z"/>
      <path class="yellow fine" d="M-5-7 5-10v5L-5-2ZM-5 5 5 2v5L-5 10Z"/>
    }
    :carter => {
      <circle class="ochre bold" r="24"/>
      <circle class="black" r="17"/>
      <path class="line in-yellow bold" d={spokes}/>
      <circle class="scarlet" r="5.5"/>
    }
    :dancer => {
      <path class="yellow" d={carve.burst(11, 16.0, 25.0)}/>
      <circle class="green" r="15.5"/>
      <path class="straw" d="M-1-5a6 6 0 1 0 0 .1ZM13-5a6 6 0 1 0 0 .1Z"/>
      <path class="line bold" d="M-7-5h1M6-5h1"/>
      <path class="scarlet fine" d="M-11 4H11Q0 19-11 4Z"/>
      <path class="straw fine" d="M-8 4l3 6 2-6ZM3 4l2 6 3-6Z"/>
    }
  }
}
