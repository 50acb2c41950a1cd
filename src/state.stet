// The stored data, and the rules that every change to it has to pass.
import server/saved_state { Tx }
import server/store
import ./access
import ./address { Lane, Location, Name }
import ./tank { Tank }

pub data Building {
  caretaker: Text,
  name: Name,
  door: Name,
  lane: Lane,
  location: Location,
  tank: Tank,
}

pub data BuildingIndexes { caretaker: store.Index<Text>, address: store.Index<(Int, Text, Text)> }

pub BuildingIndexes is store.Indexes<Text, Building> {
  fn add_keys(edit self, _id: Text, building: Building) {
    @caretaker.add(building.caretaker)

    // A building that could be registered twice could ask twice.
    (pincode, lane) = building.lane.key()
    @address.add_unique((pincode, lane, address.spelling_key(building.door)))
  }
}

pub type State {
  pub buildings: store.Table<Text, Building, store.InMemory, BuildingIndexes> = store.Table(),
}

pub State is store.Tables

pub const database = saved_state.Database<State>.new()

pub State is saved_state.Stored {
  keeps_members = true

  fn rules(before: State, after: State, edit tx: Tx) {
    // A new table won't compile until it's listed here. Give it a rule, or write `name: _`.
    State { buildings } = after

    is_dispatcher = tx.role >= access.dispatcher_role
    only_own = buildings.all_old_rows(before.buildings, row => row.caretaker == tx.user_id)
      and buildings.all_new_values(before.buildings, row => row.caretaker, id => id == tx.user_id)
    tx.guard_rule("a caretaker changes only their own buildings", is_dispatcher or only_own)

    within_quota = buildings.count_by(it => it.caretaker, tx.user_id) <= 200
    tx.guard_rule(
      "a caretaker has at most 200 buildings",
      within_quota,
      message: "You have too many buildings.",
    )
  }
}
