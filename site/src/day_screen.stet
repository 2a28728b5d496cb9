// The first screen.
import ./layout { Shell }

view DayScreen() at "/" in Shell {
  <h1>"Today"</h1>
}
