import random
import ./flow { Link }
import ./rationing { Need }

// It has room for just its smallest delivery. All are empty, and those with more residents come
// sooner.
fn on(sources: [Size], smallest: Liters = 1_000, residents: Int = 20) -> Member {
  Member {
    need: Need { held: 0, room: smallest, residents },
    links: sources.map(source => Link { source, limit: smallest }),
  }
}

fn seats_of(water: List<Size>, members: [Member]) -> List<Size?> {
  assign(members, members.map(each => Turn { smallest: each.need.room }), water)
}

test "a seat has to fit whole at one source" {
  expect seats_of([1_650, 1_650], List.filled(3, on([0, 1]))) == [0, 1, none]
  expect seats_of([0], [on([0]), on([])]) == [none, none] and seats_of([], []).is_empty()
}

test "seats move along a chain, or several at once, to make room" {
  expect seats_of([1_000, 1_000, 1_000], [on([0, 1]), on([1, 2]), on([0])]) == [1, 2, 0]
  small = on([0, 1], smallest: 500)
  expect seats_of([1_000, 1_000], [small, small, on([0])]) == [1, 1, 0]
}

test "a building that's refused a seat holds up just those after it for the same water" {
  members = List.filled(3, on([0, 1])) + [on([0], 135, residents: 1), on([0, 2], 135, residents: 1)]
  expect seats_of([1_650, 1_650, 500], members) == [0, 1, none, none, 2]
}

test "a building with no seat has none at any later turn, and the seats fit the water" (seed: u64) {
  var rng = random.new(seed)
  water = List.filled_by(2 + rng.below(4), _ => Size(2_000 + rng.below(4_000)))
  members = List.filled_by(2 + rng.below(14), _ => {
    var sources = List.filled_by(water.size, source => Size(source))
    rng.shuffle(edit sources)
    on(sources.first_items(1 + rng.below(3)), 500 + rng.below(1_500), 10 + rng.below(20))
  })

  seats = seats_of(water, members)
  for source, liters in water {
    seated = List.filled_by(members.size, at => at).filter(at => seats[at] == source)
    expect seated.sum(at => Int(members[at].need.room)) <= liters
    expect seated.all(at => members[at].links.any(link => link.source == source))
  }

  for at, seat in seats {
    if seat is not none { continue }
    var later = copy members
    later[at].need.held = rng.below(3_000)
    expect seats_of(water, later)[at] is none
  }
}
