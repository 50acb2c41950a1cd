// Ten residents use 1,350 liters a day.
fn need(held: Liters, room: Liters = 5_000, residents: Residents = 10) -> Need {
  Need { held, room, residents }
}

test "as the water falls, the best-supplied building is cut first" {
  needs = [need(0), need(1_000), need(4_000)]
  expect ration(needs, 15_000) == [5_000, 5_000, 5_000]
  expect ration(needs, 12_000) == [5_000, 5_000, 2_000]
  expect ration(needs, 10_000) == [5_000, 4_000, 1_000]
  expect ration(needs, 3_000) == [2_000, 1_000, 0]
  expect ration(needs, 500) == [500, 0, 0]
  expect ration(needs, 0) == [0, 0, 0]
}

test "shares are equal by resident, and not by building" {
  expect ration([need(0, residents: 30), need(0)], 4_000) == [3_000, 1_000]
}

test "what a small tank can't take goes to the others" {
  expect ration([need(0, room: 200), need(0)], 4_000) == [200, 3_800]
}

test "equal buildings get equal shares, even if a liter is left" {
  expect ration([need(0), need(0), need(0)], 1_000) == [333, 333, 333]
}

test "rationing copes with the extremes" {
  expect ration([], 1_000).is_empty()
  expect ration([need(max_liters, max_liters, 1)], max_liters) == [max_liters]
  expect ration([Need { ..need(0, max_liters, 1), held: 2 * max_liters }], max_liters)
    == [max_liters]
  expect ration([need(0, max_liters, max_residents), need(0, max_liters, 1)], 10_001) == [10_000, 1]
}

test "less water never gives a building more" (needs: List<Need>, water: Liters, fall: Liters) {
  (before, after) = (ration(needs, water + fall), ration(needs, water))
  for i, share in after { expect share <= before[i] }
}

test "the order of asking makes no difference" (needs: List<Need>, water: Liters) {
  expect ration(needs.reversed(), water) == ration(needs, water).reversed()
}
