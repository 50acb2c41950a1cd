import random

const dry = Need { held: 0, room: 6_000, residents: 20 }

fn on(sources: [Size], need: Need = dry) -> Member {
  Member { need, links: sources.map(source => Link { source, limit: need.room }) }
}

// The liters that each gets in all, with a setting of 1,000.
fn totals(water: List<Size>, members: [Member]) -> List<Int> {
  member_turns = members.map(each => Turn { smallest: min(135 * each.need.residents, 1_000) })
  share(members, member_turns, water, :early).map(each => each.drawn())
}

test "buildings take turns at the water of all of the sources in reach" {
  expect totals([2_200, 1_100], List.filled(5, on([0, 1]))) == [1_100, 1_100, 1_100, 0, 0]
  expect totals([1_000, 2_000], [on([0, 1]), on([0]), on([1]), on([0, 1])])
    == [1_000, 1_000, 1_000, 0]
}

test "a building that sits out doesn't hold up those who come in for other water" {
  expect totals([1_500, 3_000], [on([0]), on([0]), on([0, 1]), on([1])]) == [1_500, 0, 1_500, 1_500]

  // The two sources' last liters wouldn't cover the second in the queue, even in one place.
  (small, house) = (Need { ..dry, room: 1_000 }, Need { ..dry, residents: 2 })
  expect totals([1_050, 1_300], [on([0], small), on([1], small), on([0]), on([1], house)])
    == [1_000, 1_000, 0, 300]
}

test "by turns, what a link can't take goes to the others" {
  limited = Member { need: dry, links: [Link { source: 0, limit: 500 }] }
  expect totals([2_500], [limited, on([0]), on([0]), on([0])]) == [500, 1_000, 1_000, 0]
}

fn any_member(edit rng: random.Rng, sources: [Size]) -> Member {
  on(sources, Need {
    held: rng.below(2) * rng.below(3_000),
    room: 1_000 + rng.below(6_000),
    residents: 1 + rng.below(40),
  })
}

fn alone(members: [Member], water: Size) -> List<Int> {
  claimants = List.filled_by(members.size, at => {
    need = members[at].need
    Claimant.of(need, Turn { smallest: min(135 * need.residents, 1_000) }, at)
  })

  turns.ration(claimants, water).map(liters => Int(liters))
}

test "sources that everyone reaches are shared as one, and those far apart each by itself" (
  seed: u64,
) {
  var rng = random.new(seed)
  water = List.filled_by(3, _ => Size(rng.below(12_000)))
  near = List.filled_by(1 + rng.below(8), _ => {
    any_member(edit rng, if rng.below(2) == 0 { [0, 1] } else { [1, 0] })
  })

  far = List.filled_by(1 + rng.below(8), _ => any_member(edit rng, [2]))
  expect totals(water, near + far) == alone(near, water[0] + water[1]) + alone(far, water[2])
}
