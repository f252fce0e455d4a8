// The first screen.
import ./layout { Shell }

view HomeScreen() at "/" in Shell {
  <h1>"My street"</h1>
}
