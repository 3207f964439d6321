// A member's first screen.
import ./layout { Shell }

view HomeScreen() at "/" in Shell {
  <title>"Your partners"</title>
  <h1>"Your partners"</h1>
}
