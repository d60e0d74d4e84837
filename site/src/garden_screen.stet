// The first screen.
import ./layout { Shell }

view GardenScreen() at "/" in Shell {
  <title>"The garden"</title>
  <h1>"The garden"</h1>
}
