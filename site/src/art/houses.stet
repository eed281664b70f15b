// The houses and their gardens, which stand clear of the milk.
import ../rules/cast { Family }
import ../scene/carve { gouge, placed, wobble }
import ../scene/layout { Yard }
import ../scene/point { Point }
import ./plants { Banana, Bush, Erabadu, Palm }

pub view Homestead(yard: Yard, family: Family) {
  style = Int(family)

  if style % 2 == 0 {
    <Erabadu at={yard.at(-158.0, -62.0)} facing={yard.facing}/>
  } else {
    <Banana at={yard.at(-156.0, -62.0)} facing={yard.facing}/>
  }
  <Bush at={yard.at(-200.0, -92.0)} salt={style}/>
  <House at={yard.house()} family={family}/>
  <Palm at={yard.at(208.0, 28.0)} facing={yard.facing} size={0.95 + 0.08 * wobble(style)}/>
  <Feast at={yard.at(148.0, 46.0)} facing={yard.facing}/>
}

// Milk rice is laid out on a banana leaf, beside a brass lamp.
view Feast(at: Point, facing: F64) {
  <g transform={placed(at, facing: facing)}>
    <path class="ochre" d="M-42 12-30-12H34L42 12Z"/>
    <path class="line fine" d="M-35 11l10-22M36 11 29-11"/>
    <path class="green" d="M-29 2Q-10-16 12 0Q-8 14-29 2Z"/>
    <path class="straw fine" d="M-21 0l6-4 6 4-6 4ZM-9 0l6-4 6 4-6 4ZM-15-5l6-4 6 4-6 4Z"/>
    <path
      class="yellow"
      d="M13 5q7-3 7-9v-8l-3-3 3-3v-7q-9 0-10-6H34q-1 6-10 6v7l3 3-3 3v8q0 6 7 9Z"
    />
    <path
      class="orange fine"
      d="M12-31q-5-5 0-12q5 7 0 12ZM22-31q-5-7 0-16q5 9 0 16ZM32-31q-5-5 0-12q5 7 0 12Z"
    />
  </g>
}

view House(at: Point, family: Family) {
  style = Int(family)

  <g transform={placed(at)}>
    <path
      class={match style % 4 {
        0 => "yellow"
        1 => "sky"
        2 => "tan"
        else => "pink"
      }}
      d="M-60-14-59-72H59L60-14Z"
    />
    <path class="black" d="M-12-14V-48Q0-60 12-48V-14ZM-48-28V-50h22v22ZM26-28V-50h22v22Z"/>
    <path class="line in-straw fine" d="M-42-49v20m5 0v-20m5 0v20M32-49v20m5 0v-20m5 0v20"/>
    match style % 3 {
      0 => <ThatchedRoof/>
      1 => <KandyanRoof/>
      else => <GabledRoof/>
    }
    <path class="straw fine" d={streamers}/>
    <path class="black" d="M-69 3-67-16H67L69 3Z"/>
    <text class="nameplate" y="-1">{family.surname}</text>
  </g>
}

// Strips of young coconut leaf are hung from the eaves for a festival.
const streamers = List
  .filled_by(15, i => {
    top = Point(8.5 * F64(i - 7), -66.0)
    gouge(top, top + Point(wobble(i), if i % 2 == 0 { 17.0 } else { 11.0 }), 4.5)
  })
  .join("")

// Strokes that run down a roof, between two edges. Each edge is given by its right-hand end.
fn slope_marks(count: Size, top: Point, bottom: Point, roughness: F64) -> Text {
  var path = ""
  for i in 0..count {
    across = 2.0 * (F64(i) + 0.5) / F64(count) - 1.0
    slip = roughness * wobble(i + count)
    path.add(
      gouge(Point(top.x * across, top.y + slip), Point(bottom.x * across, bottom.y + slip), 1.8)
    )
  }

  path
}

view ThatchedRoof() {
  <path class="ochre bold" d="M-76-62Q-58-92-36-120Q0-114 36-120Q58-92 76-62Q0-68-76-62Z"/>
  <g class="black unlined">
    <path d={slope_marks(13, Point(36.0, -114.0), Point(48.0, -100.0), 2.5)}/>
    <path d={slope_marks(18, Point(49.0, -98.0), Point(59.0, -83.0), 2.5)}/>
    <path d={slope_marks(23, Point(60.0, -81.0), Point(71.0, -67.0), 2.0)}/>
  </g>
  <path class="brown" d="M-41-124Q0-118 41-124l-2 8Q0-110-39-116Z"/>
}

view KandyanRoof() {
  <path class="orange bold" d="M-78-64-44-90-27-126H27L44-90 78-64Z"/>
  <g class="black unlined">
    <path d={slope_marks(9, Point(27.0, -126.0), Point(44.0, -90.0), 0.0)}/>
    <path d={slope_marks(14, Point(44.0, -90.0), Point(76.0, -64.0), 0.0)}/>
  </g>
  <path class="line fine" d="M-32-114H32M-38-102H38M-44-90H44M-60-77H60"/>
  <path class="yellow" d="M-31-126l4-12 4 12ZM23-126l4-12 4 12Z"/>
}

view GabledRoof() {
  <path class="scarlet bold" d="M-76-64-54-110H54L76-64Z"/>
  <path class="black unlined" d={slope_marks(17, Point(54.0, -110.0), Point(75.0, -64.0), 0.0)}/>
  <path class="straw" d="M-34-64 0-104 34-64Z"/>
  <path class="brown" d="M-42-64 0-116 42-64H33L0-104-33-64Z"/>
  <path class="scarlet fine" transform="translate(0 -80)" d={carve.burst(8, 4.5, 10.0)}/>
}
