// Who may do what.
import error
import server/http
import server/verbs
import ./state { Building, State }

// Everyone who signs up is a caretaker, whose role is 0. A higher role includes the lower ones.
pub const dispatcher_role = 1
pub const admin_role = 2

pub type Member = http.MaybeStaff<Text>
pub type Dispatcher = http.Staff<Text>
pub type Admin = verbs.HasRole<Text, admin_role>

// To a caretaker, someone else's building gets 404, as if it didn't exist.
pub fn building(state: State, member: Member, id: Str) -> Building {
  claim if succeeds {
    result.caretaker == member.caller.id or member.staff is not none
  }

  found = error.found(state.buildings.get(id))
  if found.caretaker != member.caller.id and not sees_every_building(member) {
    fail error.not_found()
  }

  found
}

pub fn sees_every_building(member: Member) -> Bool { member.staff is not none }
