// The animals share one puppet, and each brings its own body and head.
import ../rules/cast { Animal }
import ../rules/cues { AnimalState, Cue }
import ../scene/point { tenths }
import ../scene/timing { sway }
import ./looks { Ink }

// The legs are `leg` long and `girth` thick, and stand `span` to each side of the middle. The neck
// is measured from the middle of the belly.
data Build { ink: Ink, leg: F64, girth: F64, span: F64, neck: Literal }

table build(animal: Animal) -> Build {
  :cat       => Build { ink: :orange, leg: 10.0, girth: 4.5, span: 11.0, neck: "16 -14" }
  :dog       => Build { ink: :ochre, leg: 15.0, girth: 5.0, span: 14.0, neck: "19 -16" }
  :goat      => Build { ink: :straw, leg: 17.0, girth: 4.5, span: 13.0, neck: "18 -20" }
  :monkey    => Build { ink: :ochre, leg: 14.0, girth: 4.5, span: 10.0, neck: "14 -15" }
  :calf      => Build { ink: :gray, leg: 16.0, girth: 6.5, span: 14.0, neck: "20 -20" }
  :mongoose  => Build { ink: :tan, leg: 6.0, girth: 4.0, span: 12.0, neck: "18 -8" }
  :monitor   => Build { ink: :lime, leg: 6.0, girth: 5.0, span: 13.0, neck: "19 -7" }
  :peacock   => Build { ink: :yellow, leg: 13.0, girth: 3.0, span: 0.0, neck: "11 -12" }
  :porcupine => Build { ink: :gray, leg: 6.0, girth: 4.5, span: 10.0, neck: "17 -8" }
  :elephant  => Build { ink: :sky, leg: 14.0, girth: 10.0, span: 13.0, neck: "19 -24" }
  :piglet    => Build { ink: :pink, leg: 8.0, girth: 5.0, span: 10.0, neck: "15 -12" }
}

table head_tilt(state: AnimalState) -> F64 {
  :asleep  => 18.0
  :alert   => -22.0
  :dashing => -4.0
  :lapping => 34.0
}

pub view Puppet(animal: Animal, cue: Cue) {
  (shape, state) = (build(animal), cues.animal(cue))
  gallop = if state == :dashing { sway(cue, 16) } else { 0.0 }
  lap = if state == :lapping { 6.0 * sway(cue, 30) } else { 0.0 }
  belly = if state == :asleep { 0.0 } else { shape.leg + 4.0 * gallop.abs() }

  <g class={shape.ink.name} transform="translate(0 {tenths(-belly)})">
    if state != :asleep { <path d={legs(shape, gallop)}/> }
    <g transform="rotate({if state == :lapping { 9.0 } else { (5.0 * gallop).round() }})">
      <Body animal={animal}/>
      <g transform="translate({shape.neck}) rotate({(head_tilt(state) + lap).round()})">
        <Head animal={animal}/>
        if state is :asleep | :lapping {
          <path class="line fine" d="M3-4q3 3 6 0"/>
        } else {
          <circle class="straw fine" cx="6" cy="-4" r="3.2"/>
          <circle class="black fine" cx="7" cy="-4" r="1.2"/>
        }
      </g>
    </g>
  </g>
}

fn legs(shape: Build, gallop: F64) -> Text {
  var path = ""
  for (end, shift) in [(-1.0, 3.0), (1.0, 3.0), (-1.0, -3.0), (1.0, -3.0)] {
    hip = end * shape.span + shift - shape.girth / 2.0
    foot = tenths(hip + end * gallop * shape.leg * 0.8)
    path.add("M{hip} -8L{foot} {shape.leg}h{shape.girth + 1.0}L{hip + shape.girth} -8Z")
  }

  path
}

view Body(animal: Animal) {
  match animal {
    :cat => {
      <path d="M-16-8C-36-10-24-28-31-34q-2-7 5-4C-18-30-28-16-14-14Z"/>
      <path d="M-19-7Q-20-19-6-18H10Q21-17 19-6Q17 1 8 0H-10Q-18 1-19-7Z"/>
      <path class="black unlined" d="M-13-17l3 11 2-12ZM-5-18l3 12 2-12ZM3-18l3 10 2-10Z"/>
    }
    :dog => {
      <path d="M-19-12C-36-16-30-36-17-31q4 5-2 5C-26-27-25-19-16-17Z"/>
      <path d="M-23-9Q-22-20-8-18L14-21Q25-16 21-4Q16 3 2 0-8-3-14 0-23 0-23-9Z"/>
      <path class="brown fine" d="M-10-18Q-8-6 0-9T7-20Z"/>
    }
    :goat => {
      <path d="M-21-13l-7-13 11 6H8l9-7 7 8Q23 0 12 1l-4 3-3-3-4 3-3-3-4 3-3-3Q-24 2-21-13Z"/>
      <path class="black unlined" d="M-18-20Q-17-4-7-9T0-20ZM6-8q5-6 9 0q-4 6-9 0Z"/>
    }
    :monkey => {
      <path d="M-15-8C-42-10-38-46-20-42c9 3 6 14-2 12q-3-3 2-4c0-8-16-4-15 8q2 12 17 13Z"/>
      <path d="M-17-6Q-18-21-2-19L14-18Q20-8 14-1Q0-4-8 0-16 1-17-6Z"/>
      <path class="line fine" d="M-9-15l-2 6M-3-15l-2 6M3-15l-2 6"/>
    }
    :calf => {
      <path class="black" d="M-23-20q-8 4-7 14l-3 7 6-2-2-5q0-9 6-14Z"/>
      <path d="M-25-12Q-26-27-10-26L12-29Q27-24 23-7Q20 3 0 2-24 3-25-12Z"/>
      <path class="line fine" d="M-7-19q-3 7 0 14M-1-19q-3 7 0 14M5-19q-3 7 0 14"/>
    }
    :mongoose => {
      <path d="M-46-22Q-30-22-18-12Q-4-20 18-13Q25-5 16 0H-14Q-34-4-46-22Z"/>
      <path class="line fine" d="M-34-16l5 3m4 2 4 2m8-2h5m3-1h5m3 1h5M-9-6h5m4 0h5"/>
    }
    :monitor => {
      <path d="M-52-16Q-40-4-20-11Q0-17 21-11V-2Q0 3-20-1-46 2-52-16Z"/>
      <path
        class="black unlined"
        d="M-30-8l2 6 2-7ZM-19-11l2 8 3-9ZM-9-13l2 9 3-10ZM1-14l2 10 3-9ZM10-13l2 8 3-7Z"
      />
    }
    :peacock => {
      <path class="green" d="M-4-4-44-4q-8-8 0-14q-4-12 7-13q0-12 12-10q6-9 14-2Z"/>
      for i, (x, y) in [(-38, -11), (-34, -23), (-26, -32), (-16, -35), (-24, -13), (-16, -21)]
          key i {
        <circle class="indigo in-yellow" cx={x} cy={y} r="3"/>
      }
      <path class="blue" d="M-14-10Q0-22 14-14Q18 1 2 1-8 0-14-10Z"/>
      <path class="ochre fine" d="M-12-9Q0-16 7-9Q0-1-12-9Z"/>
    }
    :porcupine => {
      <path
        class="straw fine"
        d="M-12 0-38-3-20-7-41-16-19-14-36-30-14-19-24-39-7-22-10-41 0-22 3-37 7-19 13-28 15-8Z"
      />
      <path d="M-17 0Q-20-19 0-19T20 0Z"/>
      <path class="line fine" d="M-6-4-24-11M-3-8-20-22M2-9-8-27M8-8 4-24"/>
    }
    :elephant => {
      <path d="M-25-20q-7 6-6 16l5-10Q-26 3-4 2 26 4 25-18 22-38-2-37-24-36-25-20Z"/>
      <path class="scarlet" d="M-15-34Q-4-39 8-36V-15H-15Z"/>
      <path class="yellow fine" d="M-15-19H8v5H-15ZM-4-32l5 5-5 5-5-5Z"/>
    }
    :piglet => {
      <path d="M-19-13c-9 2-11-9-5-8q-3 5 6 4Q-12-24 2-23T20-10Q18 2 0 1T-19-13Z"/>
      <path
        class="brown unlined"
        d="M-15-16Q0-24 12-18Q0-19-15-16ZM-16-10Q0-17 11-12Q0-12-16-10ZM-13-4Q0-10 10-6Q0-5-13-4Z"
      />
    }
  }
}

// The origin is at the neck, and every head leaves room for an eye at (6, -4).
view Head(animal: Animal) {
  match animal {
    :cat => {
      <path d="M-6-4-6-19 1-12H5L11-19 13-7 16-2Q13 7 3 6T-6-4Z"/>
      <path class="line fine" d="M11 1 22-1M11 2 21 5"/>
    }
    :dog => {
      <path d="M-6-2Q-6-13 5-12L12-7 22-5Q22 4 10 5-4 8-6-2Z"/>
      <path class="black" d="M0-12Q-12-12-8 3Q0 0 0-12ZM19-6h4v3Z"/>
    }
    :goat => {
      <path class="brown" d="M0-9Q-2-20-14-20Q2-28 6-10ZM10 4l1 11 5-11Z"/>
      <path d="M-4-7Q4-14 10-8L20 0Q19 6 10 5T-3-1Q-12 3-14-2Z"/>
    }
    :monkey => {
      <path d="M-7-3Q-7-11-2-13l-3-5 7 3 3-5 2 6 6-1-2 5Q16 7 3 7-7 6-7-3Z"/>
      <path class="pink fine" d="M1-7Q8-12 12-7l4 6Q14 7 5 5ZM-2-5a3 3 0 1 0 0 5Z"/>
    }
    :calf => {
      <path class="straw" d="M0-9Q-16-12-11-26Q-8-15 6-13Z"/>
      <path d="M-5-7Q4-17 12-9L22 1Q22 9 13 9T-4 0Q-13 2-15-4Z"/>
      <path class="pink fine" d="M19-2 22 1Q22 9 14 9Z"/>
    }
    :mongoose => <path d="M-4-6q-2-9 4-6l2 2Q10-10 21-2Q10 5 0 4Z"/>
    :monitor => {
      <path class="scarlet fine" d="M18-2 27-3l5-4-2 5 3 4-6-3Z"/>
      <path d="M-2-5Q4-11 12-8L22-3Q20 3-2 4"/>
    }
    :peacock => {
      <path class="blue" d="M-4 6Q0 0 0-6 2-13 10-10L13-3Q8 0 6 8Z"/>
      <path class="yellow fine" d="M11-8l9 4-8 2ZM4-11-2-20l4-1ZM5-11 5-23l4 1Z"/>
    }
    :porcupine => <path d="M-3-9Q8-12 18-1Q17 5 0 6"/>
    :elephant => {
      <path d="M-6-8Q2-21 14-12Q21-5 22 8q2 7 9 2l3 5Q20 25 14 9Q2 16-4 6Z"/>
      <path class="pink" d="M0-10C-16-22-22 4-8 12Q2 8 0-10Z"/>
    }
    :piglet => {
      <path d="M-4-7-5-18 4-11Q10-9 13-4H20V4Q6 10-3 6"/>
      <path class="line fine" d="M17-4V5"/>
    }
  }
}
