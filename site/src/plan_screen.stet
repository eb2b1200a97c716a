// The first screen.
import ./layout { Shell }

view PlanScreen() at "/" in Shell {
  <title>"Harvest plan"</title>
  <h1>"Harvest plan"</h1>
}
