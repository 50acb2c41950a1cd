import random

const dry = Need { held: 0, room: 6_000, residents: 20 }

fn on(sources: [Size], room: Liters = 6_000) -> Member {
  Member { need: Need { ..dry, room }, links: sources.map(source => Link { source, limit: room }) }
}

// The liters that each gets from each source, with a smallest delivery of 1,000. The first source
// has these `kept` stops.
fn parts_of(water: List<Size>, members: [Member], kept: [(Size, Sizes)] = []) -> List<List<Int>> {
  member_turns = List.filled(members.size, Turn { smallest: 1_000 })
  var sizes = List.filled(water.size, Map<Size, Sizes>())
  sizes[0] = Map.of_pairs(kept)
  (grants, is_fair) = share(members, member_turns, sizes, water, :early)
  expect is_fair
  List.filled_by(members.size, at => grants.map(each => Int(each.get(at) else 0)))
}

test "a share is split so that no part is too small" {
  expect parts_of([5_700, 50_000], [on([0, 1])]) == [[5_000, 1_000]]
  expect parts_of([1_200, 50_000], [on([0, 1], 1_500)]) == [[0, 1_500]]
  expect parts_of([6_300, 50_000], [on([0]), on([0, 1])]) == [[6_000, 0], [0, 6_000]]
}

test "with enough water, others move to make way for a part" {
  expect parts_of([5_700, 6_300, 50_000], [on([1, 2]), on([0, 1])])
    == [[0, 5_000, 1_000], [5_000, 1_000, 0]]
  expect parts_of([5_700, 6_300], [on([0, 1]), on([0, 1])]) == [[4_700, 1_300], [1_000, 5_000]]
}

test "those who make way don't take the water that the other has already" {
  members = [on([0, 2]), on([1, 0], 4_600), on([0, 1], 6_900)]
  expect parts_of([12_900, 4_000, 6_600], members).map(each => each.sum()) == [6_000, 4_600, 6_900]
}

test "a part that can't be made large enough is left out" {
  expect parts_of([1_200, 1_200], [on([0, 1], 1_500)]) == [[1_200, 0]]
}

test "a building whose turn has come keeps it, although its share lay across two sources" {
  five = List.filled(5, on([0, 1]))
  expect parts_of([1_650, 1_650], five) == [[1_650, 0], [0, 1_650], [0, 0], [0, 0], [0, 0]]
  expect parts_of([2_050, 1_250], five) == [[1_025, 0], [1_025, 0], [0, 1_250], [0, 0], [0, 0]]
}

test "what's too little for a stop beside the kept ones goes to the others" {
  kept: List<(Size, Sizes)> = [(0, Sizes { least: 1_000, kept: 1_200, more: 2_000 })]
  expect parts_of([3_000], [on([0]), on([0])], kept) == [[1_200], [1_800]]
  expect parts_of([4_000], [on([0]), on([0])], kept) == [[2_000], [2_000]]
}

test "a pinned stop is kept out of its turn, unless that's too unfair" {
  pinned: List<(Size, Sizes)> = [
    (1, Sizes { least: 1_000, kept: 6_000, more: 2_000, pinned: 1_000 }),
  ]
  expect parts_of([1_500], [on([0]), on([0])], pinned) == [[0], [1_500]]

  stocked = Member { ..on([0]), need: Need { ..dry, held: 4_000 } }
  expect parts_of([1_500], [on([0]), stocked], pinned) == [[1_500], [0]]
}

test "those who get water from one of several sources are the first in turn" (seed: u64) {
  var rng = random.new(seed)
  water = List.filled_by(2 + rng.below(3), _ => Size(1_000 + rng.below(3_000)))
  everywhere = on(List.filled_by(water.size, source => Size(source)))
  totals = parts_of(water, List.filled(16, everywhere)).map(each => each.sum())
  count = water.sum(liters => liters / 1_000)
  expect totals[..count].all(liters => liters >= 1_000) and totals[count..].sum() == 0

  // Rounding may leave a liter for each building that's cut.
  expect water.sum() - totals.sum() <= 16
}

test "a part that's too small joins another, and leaves a pinned stop alone" {
  pinned: List<(Size, Sizes)> = [
    (0, Sizes { least: 1_000, kept: 2_000, more: 2_000, pinned: 1_000 }),
  ]
  expect parts_of([2_000, 300, 50_000], [on([0, 1, 2])], pinned) == [[1_000, 0, 5_000]]
}
