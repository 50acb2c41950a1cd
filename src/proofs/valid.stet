// Lemmas about the sums in src/valid.stet.
part of valid

pub proof fn cuts_keep_it_valid(state: State, was: State, edited: Edited) {
  claim if is_valid_but(was, edited) and is_trimmed(state, was) { is_valid_but(state, edited) }
}

pub proof fn awaits_nothing(state: State, building: Text) {
  claim if (every id: Text { not is_awaited(state, id, building) }) {
    every tally: Tally {
      if tally.is_awaited_by(building) { tallied(state, tally) == 0 }
    }
  }

  prove every tally: Tally {
    if tally.is_awaited_by(building) and (every id: Text { not is_awaited(state, id, building) }) {
      tallied(state, tally) == 0
    }
  } by {
    prove every (id, trip) in state.trips.entries() {
      if tally.is_awaited_by(building) and not is_awaited(state, id, building) {
        tally.on_trip(trip) == 0
      }
    }
  }
}

pub spec fn amount_at(state: State, id: Text, amount: fn(Trip) -> Int) -> Int {
  if state.trips.row(id) is some(trip) { amount(trip) } else { 0 }
}

// A sum over the whole table can be had from just the rows that add to it.
pub proof fn only_these_count(state: State, ids: [Text], amount: fn(Trip) -> Int) {
  require are_distinct(ids)
  require every id: Text {
    if state.trips.row(id) is some(trip) { ids.has(id) or amount(trip) == 0 }
  }

  claim state.trips.entries().sum(entry => amount(entry.1))
    == ids.sum(id => amount_at(state, id, amount))

  entries = state.trips.entries()
  prove every later in 0..entries.size {
    every earlier in 0..later { entries[earlier].0 != entries[later].0 }
  }

  prove every entry in entries {
    ids.sum(id => if entry.0 == id { amount(entry.1) } else { 0 }) == amount(entry.1)
  } by {
    counts_once(ids, entry.0, amount(entry.1))
  }

  prove every id in ids {
    entries.sum(entry => if entry.0 == id { amount(entry.1) } else { 0 })
      == amount_at(state, id, amount)
  } by {
    finds_once(entries, id, amount)
    prove if state.trips.row(id) is some(trip) { entries.has((id, trip)) }
  }

  sum_by_rows_or_columns(
    entries,
    ids,
    (entry, id) => if entry.0 == id { amount(entry.1) } else { 0 },
    entry => amount(entry.1),
    id => amount_at(state, id, amount),
  )
}

pub proof fn only_these_rows_count(state: State, rows: [(Text, Trip)], amount: fn(Trip) -> Int) {
  require every at, (id, trip) in rows {
    state.trips.row(id) == trip and every earlier in 0..at { rows[earlier].0 != id }
  }

  require every id: Text {
    if state.trips.row(id) is some(trip) { rows.has((id, trip)) or amount(trip) == 0 }
  }

  claim state.trips.entries().sum(entry => amount(entry.1)) == rows.sum(row => amount(row.1))

  only_these_count(state, rows.map(row => row.0), amount)
}

proof fn counts_once(ids: [Text], key: Text, value: Int) {
  require are_distinct(ids)
  claim ids.sum(id => if key == id { value } else { 0 }) == if ids.has(key) { value } else { 0 }

  if ids.size > 0 { counts_once(ids[..ids.size - 1], key, value) }
}

proof fn finds_once(entries: [(Text, Trip)], id: Text, amount: fn(Trip) -> Int) {
  require every later in 0..entries.size {
    every earlier in 0..later { entries[earlier].0 != entries[later].0 }
  }

  claim every found in entries {
    if found.0 == id {
      entries.sum(entry => if entry.0 == id { amount(entry.1) } else { 0 }) == amount(found.1)
    }
  }

  claim if (every entry in entries { entry.0 != id }) {
    entries.sum(entry => if entry.0 == id { amount(entry.1) } else { 0 }) == 0
  }

  if entries.size > 0 { finds_once(entries[..entries.size - 1], id, amount) }
}

pub proof fn is_its_only_stop(tally: Tally, trip: Trip, stop: Stop) {
  claim if stops_once(trip.stops) and trip.stops.has(stop) and tally.is_for(stop.building) {
    tally.on_trip(trip) == tally.at_stop(trip, stop)
  }

  only_stop_counts(tally, trip, trip.stops, stop)
}

proof fn only_stop_counts(tally: Tally, trip: Trip, stops: [Stop], stop: Stop) {
  claim if stops_once(stops) and stops.has(stop) and tally.is_for(stop.building) {
    stops.sum(each => tally.at_stop(trip, each)) == tally.at_stop(trip, stop)
  }

  if stops.size > 0 {
    rest = stops[..stops.size - 1]
    only_stop_counts(tally, trip, rest, stop)
    prove if stops_once(stops) and stops[stops.size - 1] == stop and tally.is_for(stop.building) {
      rest.sum(each => tally.at_stop(trip, each)) == 0
    }
  }
}
