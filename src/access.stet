// Who may do what.
import error
import server/http { SignedIn }
import ./state { Building, State }

// Someone else's building gets 404, as if it didn't exist.
pub fn building(state: State, caller: SignedIn<Text>, id: Str) -> Building {
  claim if succeeds { result.caretaker == caller.id }

  found = error.found(state.buildings.get(id))
  if found.caretaker != caller.id { fail error.not_found() }
  found
}
