// A trough of ink that fills with milk. The browser's own slider lies over it unseen, so the line
// of froth can be dragged by mouse, finger or keyboard.
import icons { Icon }
import ./player
import ./pot_tip { PotTip }
import ./rules/clock { Time }
import ./rules/labels
import ./rules/plots
import ./scene/carve { wobble }
import ./scene/point { tenths }
import ./scene/timing { sway }
import ./sleuthing
import ./tracing

const arrow_step = 10

pub view Timeline() {
  <div class="timeline">
    <div class="transport">
      <button
        aria-label="Previous event"
        data-tip="Previous event"
        data-tip-keys="J"
        on.click={player.step_back()}
      >
        <Icon name={icons.chevron_left}/>
      </button>
      <button
        class="play"
        data-tip="Play or pause"
        data-tip-keys="K"
        aria-label={if player.is_playing { "Pause" } else { "Play" }}
        on.click={player.toggle()}
      >
        <Icon name={if player.is_playing { icons.pause } else { icons.play }}/>
      </button>
      <button
        aria-label="Next event"
        data-tip="Next event"
        data-tip-keys="L"
        on.click={player.step_on()}
      >
        <Icon name={icons.chevron_right}/>
      </button>
      <span class="clock">"{clock.reading(player.time)}" <small>" a.m."</small></span>
    </div>
    <div
      class="trough"
      on.pointerenter={pot_tip.point(event)}
      on.pointermove={pot_tip.point(event)}
      on.pointerleave={pot_tip.leave()}
    >
      <Trough/>
      <input
        type="range"
        aria-label="Time of morning"
        aria-valuetext={labels.of_moment(player.day, player.time, sleuthing.open)}
        min="0"
        max={clock.end}
        value={Int(player.time)}
        on.input={player.seek(value)}
        on.pointerdown={player.pause()}
        on.keydown.left.prevent={player.seek(player.time - arrow_step)}
        on.keydown.right.prevent={player.seek(player.time + arrow_step)}
      />
      <PotTip/>
    </div>
  </div>
}

fn percent(seconds: Int) -> Text { "{(100.0 * F64(seconds) / F64(clock.end)).to_fixed(2)}%" }

view Trough() {
  <svg class="woodcut" aria-hidden="true">
    <rect class="indigo" y="8" width="100%" height="44"/>
    <rect class="milk poured" y="8" width={percent(player.time)} height="44"/>
    for pot in 0..plots.count {
      spills_at = player.day.chain.spills_at(pot)
      <svg class="timeline-pot" x={percent(spills_at)} y="34">
        // This is what can be pointed at, and has room for the froth.
        <rect class="line unlined" data-room={pot} x="-14" y="-19" width="28" height="31"/>
        if tracing.pots.has(pot) { <circle class="yellow traced" cy="-4" r="19"/> }
        <path class="orange" d="M-8-7C-19 2-10 11 0 11S19 2 8-7l2-3h-20Z"/>
        if player.time >= spills_at {
          <path
            class="milk"
            d="M-11-7q-3-8 4-8q3-7 9-3q8-1 7 5q5 2 2 7v6q-3 3-4-4q-3-2-4 5q-3 4-5-5q-3-1-4 2q-4 2-5-5Z"
          />
        }
      </svg>
    }
    <svg x={percent(player.time)}><Froth time={player.time}/></svg>
  </svg>
}

view Froth(time: Time) {
  for bubble in 0..16 {
    radius = 5.0 + 1.8 * wobble(bubble + 8) + sway(time + 37 * bubble, 110)
    <circle
      class="milk"
      cx={tenths(7.0 * wobble(bubble))}
      cy={bubble * 7 % 16 * 4}
      r={tenths(radius)}
    />
  }
  <circle class="milk grip" cy="30" r="13"/>
  <path class="red unlined" d="M-2.5 25v10L-9 30ZM2.5 25v10L9 30Z"/>
}
