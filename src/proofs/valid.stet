// Lemmas about the sums in src/valid.stet.
part of valid

pub proof fn cuts_keep_it_valid(state: State, was: State, edited: Edited) {
  claim if is_valid_but(was, edited) and is_trimmed(state, was) { is_valid_but(state, edited) }
}

pub proof fn awaits_nothing(state: State, building: Text) {
  claim if (every id: Text { not is_awaited(state, id, building) }) {
    every tally: Tally {
      if tally.is_awaited_by(building) { tallied(state, tally) == 0 }
    }
  }
}

pub spec fn amount_at(state: State, id: Text, amount: fn(Trip) -> Int) -> Int {
  if state.trips.row(id) is some(trip) { amount(trip) } else { 0 }
}

// A sum over the whole table can be had from just the rows that add to it.
pub proof fn only_these_count(state: State, ids: [Text], amount: fn(Trip) -> Int) {
  require are_distinct(ids)
  require every id: Text {
    if state.trips.row(id) is some(trip) { ids.has(id) or amount(trip) == 0 }
  }

  claim state.trips.entries().sum(entry => amount(entry.1))
    == ids.sum(id => amount_at(state, id, amount))

  entries = state.trips.entries()

  sum_by_rows_or_columns(
    entries,
    ids,
    (entry, id) => if entry.0 == id { amount(entry.1) } else { 0 },
    entry => amount(entry.1),
    id => amount_at(state, id, amount),
  )
}

pub proof fn only_these_rows_count(state: State, rows: [(Text, Trip)], amount: fn(Trip) -> Int) {
  require every at, (id, trip) in rows {
    state.trips.row(id) == trip and every earlier in 0..at { rows[earlier].0 != id }
  }

  require every id: Text {
    if state.trips.row(id) is some(trip) { rows.has((id, trip)) or amount(trip) == 0 }
  }

  claim state.trips.entries().sum(entry => amount(entry.1)) == rows.sum(row => amount(row.1))

  only_these_count(state, rows.map(row => row.0), amount)
}

pub proof fn is_its_only_stop(tally: Tally, trip: Trip, stop: Stop) {
  claim if stops_once(trip.stops) and trip.stops.has(stop) and tally.is_for(stop.building) {
    tally.on_trip(trip) == tally.at_stop(trip, stop)
  }
}
