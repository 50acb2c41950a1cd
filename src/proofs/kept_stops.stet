// The terms and lemmas that prove the claims of src/kept_stops.stet.
part of kept_stops

// What's on the loads is no longer due.
pub spec fn takes_from(loads: [Load], was: Grants, due: Grants) -> Bool {
  total_on(loads) + due.values().sum() == was.values().sum() and every at: Size {
    carried_for(loads, at) + granted(due, at) == granted(was, at)
  }
}

proof fn carry_the_same(was: [Load], loads: [Load]) {
  require loads.size == was.size and every at, load in loads { load.is_retimed(was[at]) }
  claim every at, load in loads { load.total() == was[at].total() }
  claim total_on(loads) == total_on(was)
  claim every one: Size { carried_for(loads, one) == carried_for(was, one) }
}
