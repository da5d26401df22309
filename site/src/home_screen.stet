// The first screen after signing in.
import ./layout { Shell }

view HomeScreen() at "/" in Shell {
  <h1>"Order desk"</h1>
}
