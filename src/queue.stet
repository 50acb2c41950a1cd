// The buildings that are waiting for water, and the order that they're in.
import time { Date }
import ./calendar
import ./state { State, WaterRequest }
import ./tank { Liters, Residents }
import ./turns { Turn }
import ./valid { are_distinct, is_valid }

// Opens a request for the building, unless it has one.
pub fn ask(edit state: State, building: Str, now: Moment) {
  claim state.requests.has(building)
  claim if is_valid(old state) { is_valid(state) }

  // Asking twice changes nothing at all.
  claim if (old state).requests.has(building) { identical(state, old state) }

  // Withdrawing and asking again gets a later ticket than any that was given out before, and a wait
  // that begins now.
  claim if not (old state).requests.has(building) {
    state.requests.row(building) is some(request)
      and request.ticket > (old state).last_ticket
      and request.asked_at == now
      and request.watered_at is none
  }

  if state.requests.has(building) { return }
  state.last_ticket += 1
  state.requests.insert(building, WaterRequest { ticket: state.last_ticket, asked_at: now })
}

// A building that has had water waits from now, so it gets a new ticket.
pub fn restart_wait(edit state: State, building: Str, now: Moment) {
  claim if is_valid(old state) { is_valid(state) }
  claim identical(state, State {
    ..old state,
    requests: state.requests,
    last_ticket: state.last_ticket,
  })

  claim state.requests.row(building) is some(request) and request.ticket > (old state).last_ticket

  request = state.request(building)
  if request.ticket > state.last_ticket { panic("that ticket was never given out") }
  state.last_ticket += 1
  state.requests.put(building, WaterRequest {
    ..request,
    ticket: state.last_ticket,
    watered_at: now,
  })
}

// What a waiting building's turn on a day depends on.
pub fn turn(state: State, building: Str, day: Date) -> Turn {
  claim result.smallest == valid.smallest(state, building)

  WaterRequest { asked_at, watered_at, .. } = state.request(building)
  began = calendar.date(max(asked_at, watered_at else asked_at))
  Turn {
    smallest: state.smallest_for(building),
    wait: max(day.day_number() - began.day_number(), 1),
  }
}

// All that a building's place depends on.
pub data Standing { held: Liters, residents: Residents, ticket: Int }

// The lowest goes first: the fewest days of supply, and then whoever has waited longest.
pub fn Standing.rank(self) -> (Int, Int) { (tank.supply_rank(@held, @residents), @ticket) }

// So a later ticket, which is all that asking again can get, never moves a building forward.
pub proof fn the_driest_go_first(a: Standing, b: Standing) {
  claim (a.rank() < b.rank())
    == (a.held * b.residents < b.held * a.residents
      or (a.held * b.residents == b.held * a.residents and a.ticket < b.ticket))

  tank.ranks_by_liters_per_resident(a.held, a.residents, b.held, b.residents)
  tank.ranks_by_liters_per_resident(b.held, b.residents, a.held, a.residents)
}

pub fn standing(state: State, building: Str, now: Moment) -> Standing {
  need = state.need(building, now)
  Standing { held: need.held, residents: need.residents, ticket: state.request(building).ticket }
}

// The waiting buildings, from first to last.
pub fn in_order(state: State, now: Moment) -> List<Text> {
  claim are_distinct(result)
    and every id: Text { result.has(id) == (state.requests.row(id) is not none) }

  ids = state.requests.all().keys()
  ranked = ids.map(id => (standing(state, id, now).rank(), id)).sorted()
  prove every id in ids {
    any each in ranked { each.1 == id }
  }

  ranked.map(((_, id)) => id)
}

// The places of some waiting buildings, among themselves.
pub fn places(state: State, buildings: [Text], now: Moment) -> List<Int> {
  ranks = buildings.map(id => standing(state, id, now).rank())
  sorted = ranks.sorted()
  ranks.map(own => sorted.partition_point(rank => rank < own))
}

// The first place is 1.
pub fn place(state: State, building: Str, now: Moment) -> Int {
  own = standing(state, building, now).rank()
  1 + state.requests.all().keys().count(id => standing(state, id, now).rank() < own)
}
