// The whole print. It's given a morning and a time, and has no state of its own.
import ./art/families { Gathering }
import ./art/ground { Ground, Margin }
import ./art/houses { Homestead }
import ./art/milk { Milk }
import ./art/mishaps { Commotion }
import ./art/ring { Ring }
import ./art/sky { Horizon, Sky }
import ./art/tank { Ducks, Tank }
import ./art/thread { Thread }
import ./rules/chain { Pot }
import ./rules/clock { Time }
import ./rules/morning { Morning }
import ./rules/plots
import ./scene/layout

pub view Print(day: Morning, time: Time, traced: [Pot], is_found: Bool) {
  live yards = List.filled_by(plots.count, pot => layout.yard(day, pot))

  <div class="print" role="img" aria-label="A woodblock print of twelve families at their hearths">
    <Layer><Ground yards={@yards}/><Tank/></Layer>
    <Layer><Sky time={time}/><Milk day={day} yards={@yards} time={time}/></Layer>
    <Layer>
      <Horizon/>
      for pot, yard in @yards key pot {
        <Homestead yard={yard} family={day.household(pot).family}/>
      }
      <Thread day={day} pots={traced}/>
      <Margin/>
    </Layer>
    <Layer>
      for pot in 0..plots.count { <Ring day={day} pot={pot} time={time}/> }
      for pot, yard in @yards key pot {
        has_halo = is_found and pot == day.witness
        <Gathering day={day} pot={pot} yard={yard} time={time} has_halo={has_halo}/>
      }
      for pot, yard in @yards key pot {
        <Commotion day={day} pot={pot} yard={yard} time={time}/>
      }
      <Ducks time={time}/>
    </Layer>
  </div>
}

// What moves and what stands still are on separate layers, so that a frame repaints only the first.
pub view Layer(children: view(), ...svg) {
  <svg class="layer woodcut" viewBox="0 0 {layout.width} {layout.height}" ...>children()</svg>
}
