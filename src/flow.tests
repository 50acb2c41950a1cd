import ./rationing { top_line }

type Few = Int where 0 <= it <= 5

// Each member has a room, and a limit and a booking at each of three sources.
test "as much is drawn as the tightest choice of sources allows" (
  wanted: List<(Few, [(Few, Few); 3])>,
  water: [Few; 3],
) {
  members = wanted.map(((room, links)) => Member {
    need: Need { held: 0, room, residents: 1 },
    links: List.filled_by(3, source => Link {
      source,
      limit: links[source].0,
      booked: links[source].1,
    }),
  })

  // If some sources are emptied, nobody can have more than their limits at the others besides.
  bounds = List.filled_by(8, emptied => {
    (kept, drained) = (sources_where(emptied, 0), sources_where(emptied, 1))
    drained.sum(source => Int(water[source]))
      + members.sum(each => min(each.need.room, kept.sum(source => Int(each.links[source].limit))))
  })

  var network = Network { members, spare: water.map(liters => Size(liters)) }
  group = Group {
    members: List.filled_by(wanted.size, at => Size(at)),
    sources: [true, true, true],
  }

  short = network.draw_up_to(group, top_line)
  expect network.members.sum(member => member.drawn()) == bounds.min()
  expect short.members.has(true) == network.members.any(member => member.want(top_line) > 0)
}

fn sources_where(choice: Int, bit: Int) -> List<Int> {
  [0, 1, 2].filter(source => ((choice >> source) & 1) == bit)
}
