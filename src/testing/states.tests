// For tests that call the server's code directly, with no scene.
import ../../share/examples { small_yard }
import ../state { State }

// It has the paddocks and the horses of `small_yard`, and nothing else.
pub fn small_state() -> State {
  var state = State {}
  yard = small_yard()
  for id, paddock in yard.paddocks { state.paddocks.insert(id, paddock) }
  for id, horse in yard.horses { state.horses.insert(id, horse) }
  state
}
