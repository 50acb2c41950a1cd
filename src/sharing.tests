import ./rationing { Need }

// An empty tank of 9,000 liters for 20 residents.
const dry = Need { held: 0, room: 9_000, residents: 20 }

fn on(sources: [Size]) -> List<Link> { sources.map(source => Link { source, limit: dry.room }) }

// The liters that each dry building gets from each source.
fn shares(water: List<Size>, links: [List<Link>]) -> List<List<Int>> {
  members = List.filled_by(links.size, at => Member { need: dry, links: links[at] })
  var liters = List.filled(links.size, List.filled(water.size, 0))
  for source, grants in share(members, water) {
    for building, given in grants { liters[building][source] += given }
  }

  liters
}

test "with enough water, each building draws on the source that it prefers" {
  expect shares([9_000, 50_000], [on([1, 0]), on([0, 1])]) == [[0, 9_000], [9_000, 0]]
}

test "a building moves to another source only for one that has no other" {
  expect shares([9_000, 50_000, 0], [on([0, 1]), on([2, 0, 1])]) == [[9_000, 0, 0], [0, 9_000, 0]]
  expect shares([9_000, 50_000, 0], [on([0, 1]), on([2, 0])]) == [[0, 9_000, 0], [9_000, 0, 0]]
}

test "a shortage is shared along a chain of sources" {
  expect shares([1_000, 2_000, 6_000], [on([0, 1]), on([1, 2]), on([2])])
    == [[1_000, 2_000, 0], [0, 0, 3_000], [0, 0, 3_000]]
}

test "a short source is left to those who have no better one" {
  expect shares([1_000, 5_000], [on([0, 1]), on([0]), on([])]) == [[0, 5_000], [1_000, 0], [0, 0]]
}

test "what a link can't take goes to the others" {
  expect shares([8_000], [[Link { source: 0, limit: 1_000 }], on([0])]) == [[1_000], [7_000]]
}

test "booked water comes first, unless the preferred source has some to spare" {
  moved: List<Link> = on([0]) + [Link { source: 1, limit: 9_000, booked: 9_000 }]
  expect shares([9_000, 50_000], [moved, on([0, 1])]) == [[0, 9_000], [9_000, 0]]
  expect shares([18_000, 50_000], [moved, on([0, 1])]) == [[9_000, 0], [9_000, 0]]
}

test "booked water is the last to be moved" {
  booked: List<Link> = [Link { source: 0, limit: 9_000, booked: 9_000 }] + on([1])
  expect shares([18_000, 9_000], [booked, on([0, 1]), on([0])])
    == [[9_000, 0], [0, 9_000], [9_000, 0]]
}

test "rounding leaves no source more than a liter for each of its own buildings" {
  crowd = List.filled(10, on([0]))
  expect shares([1_000, 109], crowd + [on([1])])[9..] == [[100, 0], [0, 109]]

  liters = shares([1_059, 50], crowd + [on([0, 1])])
  expect liters.all(each => each.sum() == 100) and liters[10][1] >= 49
}

type Source = Int where 0 <= it <= 3

test "buildings that can all draw on every source are rationed as if there were one" (
  wanted: List<(Need, Source)>,
  water: [Liters; 4],
) {
  // A tank's water and its room add up to its size.
  needs = wanted.map(((need, _)) => Need { ..need, held: min(need.held, 1_000_000 - need.room) })
  members = List.filled_by(wanted.size, building => Member {
    need: needs[building],
    links: List.filled_by(4, at => Link {
      source: (wanted[building].1 + at) % 4,
      limit: 1_000_000,
    }),
  })

  var liters = List.filled(needs.size, Liters(0))
  for source, grants in share(members, water.map(each => Size(each))) {
    expect grants.values().sum(given => Int(given)) <= water[source]
    for building, given in grants { liters[building] += given }
  }

  expect liters == rationing.ration(needs, water.sum(each => Int(each)))
}
