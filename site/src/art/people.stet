// A person is a jointed puppet, seen in profile with one large eye, as in a Kandyan mural.
import math { pi }
import ../scene/carve { placed }
import ../scene/point { Point }
import ./looks { Clothes, Hair, Ink, Look }
import ./pose { Arm, Expression, Pose }

pub view Person(at: Point, facing: F64, look: Look, pose: Pose, is_girl: Bool = false) {
  <g
    class="person"
    class.girl={is_girl}
    transform={placed(
      at,
      facing: if pose.is_turned { -facing } else { facing },
      size: if look.is_child { 0.8 } else { 1.14 },
    )}
  >
    // From here on, the origin is at the hips.
    <g transform="translate(0 {point.tenths(-34.0 - pose.hop)}) rotate({pose.spin.round()})">
      <g transform="rotate({-pose.kick.round()})">
        <Legs clothes={look.clothes} ink={look.bottom} stride={pose.stride.round()}/>
      </g>
      <g transform="rotate({pose.lean.round()})">
        <Limb d={arm_line(Point(4.0, -20.0), pose.far)}/>
        <Chest look={look}/>
        <g transform="translate(1 -25) rotate({pose.nod.round()}) scale({if look.is_child { 1.3 } else { 1.0 }})">
          <Head hair={look.hair} face={pose.face}/>
        </g>
        <Limb d={arm_line(Point(-3.0, -20.0), pose.near)}/>
      </g>
    </g>
  </g>
}

fn arm_line(shoulder: Point, arm: Arm) -> Text {
  elbow = shoulder + Point.heading(pi / 2.0 - arm.upper.to_radians()) * 13.0
  hand = elbow + Point.heading(pi / 2.0 - arm.lower.to_radians()) * 13.0
  carve.line([shoulder, elbow, hand])
}

view Limb(d: Str) {
  <path class="line limb-edge" d={d}/>
  <path class="line limb" d={d}/>
}

view Legs(clothes: Clothes, ink: Ink, stride: F64) {
  <Limb d="M3 8L{4.0 + stride} 32h5M-3 8L{-5.0 - stride} 32h5"/>
  <g class={ink.name}>
    match clothes {
      :sarong => {
        <path d="M-8-2H8Q12 12 11 27H-11Q-12 12-8-2Z"/>
        <path class="line fine in-straw" d="M-8 6H8M-9 13H9M-9 20H9M-3 1-4 25M3 1 4 25"/>
      }
      :sari => {
        <path d="M-8-2H8Q12 12 11 29H-13Q-13 10-8-2Z"/>
        <path class="fine" d="M-7-2H7l7 9q-4 3-7 0q-4 4-7 0q-4 4-7 0q-4 3-8 0Z"/>
        <path class="line fine" d="M-12 24H10M2 10l1 14M6 10l1 14"/>
      }
      :frock => {
        <path d="M-7-2H7L17 19Q0 25-17 19Z"/>
        <path class="line fine" d="M-14 14l4 4 3-3 4 4 3-4 3 4 4-4 3 3 4-4"/>
      }
      :shorts => <path d="M-8-2H8l2 17H1L0 9l-1 6h-9Z"/>
    }
  </g>
}

view Chest(look: Look) {
  <path class={look.top.name} d="M-7 0Q-11-20-5-25H5Q12-19 7 0Z"/>
  if look.clothes == :sari {
    <path class="{look.bottom.name} fine" d="M-7-23l6-3L8-4 7 0H2Z"/>
  }
}

// The origin is at the neck.
view Head(hair: Hair, face: Expression) {
  <path class="tan" d="M-4 1-5-2C-16-7-13-24 0-24Q10-24 11-14l4 5-4 2Q11 0 3 0v1Z"/>
  <Hairdo hair={hair}/>
  <g class="fine" data-face={face}>
    if face == :laugh {
      <path class="line" d="M2-12q3-5 7 0"/>
      <path class="rust" d="M11-6 4-7q1 6 6 4Z"/>
    } else {
      <path class="straw" d="M0-13q5-5 9.5 0q-4 4-9.5 0Z"/>
      <circle class="black" cx="6.6" cy="-13.2" r="1.5"/>
    }
    if face == :smile { <path class="line" d="M10-5q-3 1-5-1"/> }
    if face == :gasp { <ellipse class="rust" cx="7.5" cy="-4.6" rx="1.8" ry="2.3"/> }
  </g>
}

const hairline = "M9-20C4-29-15-27-13-11Q-12-5-7-4L-4-12Q-3-20 9-20Z"

view Hairdo(hair: Hair) {
  match hair {
    :cropped => <path class="black" d="{hairline}M-4-25l-3-5 6 3 2-4 2 6Z"/>
    :moustached => <path class="black" d="{hairline}M11-7.5Q6-6 3-8Q7-8 11-7.5Z"/>
    :bun => {
      <path class="black" d={hairline}/>
      <circle class="black" cx="-16" cy="-11" r="6"/>
      <circle class="yellow fine" cx="-13" cy="-17" r="2.8"/>
      <circle class="yellow fine" cx="-4" cy="-6" r="2"/>
    }
    :gray_bun => {
      <circle class="gray" cx="-15" cy="-9" r="5.5"/>
      <path class="gray" d={hairline}/>
    }
    :bearded => {
      <circle class="gray" cx="-14" cy="-15" r="4"/>
      <path class="gray fine" d="M-9-20Q-15-11-7-3Q0 7 10 8Q12 2 9-2Q0 0-3-12Z"/>
    }
    :plaits => {
      <path
        class="black"
        d="{hairline}M-11-19Q-25-20-23-2Q-16-7-12-14ZM-5-25Q-10-37-22-29Q-14-28-9-22Z"
      />
      <path class="yellow fine" d="M-13-18l-5-5v9ZM-7-25l-1-7 7 4Z"/>
    }
    :turban => {
      <path class="black" d={hairline}/>
      <path class="straw" d="M11-19Q10-33-3-31Q-16-29-14-14l-7 8 9-3 1-5Z"/>
      <path class="scarlet fine" d="M11-19-13-13v-5L10-23Z"/>
    }
    :cap => {
      <path class="black" d={hairline}/>
      <path class="scarlet" d="M-12-19-13-29 10-31 9-22l9 3Z"/>
    }
  }
}
