import ./print { Print }
import ./rules/morning { Morning }

view Page() {
  <main><Print day={Morning(1)} time={0}/></main>
}
