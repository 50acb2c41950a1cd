import ./samples { dawn }

test "twenty residents empty 5,400 liters in two days" {
  tank = Tank { size: 6_000, residents: 20, level: 5_400, as_of: dawn }
  expect tank.level_at(dawn + 24h) == 2_700 and tank.room_at(dawn + 24h) == 3_300
  expect tank.runs_dry_at() == dawn + 48h
  expect tank.level_at(dawn + 1_000_000h) == 0
  expect days_of_supply(5_400, 20) == 2 and days_of_supply(5_399, 20) == 1.99
}

test "a tank runs dry in the second that its estimate reaches zero" (
  level: Liters,
  residents: Residents,
) {
  tank = Tank { size: max_liters, residents, level, as_of: dawn }
  expect tank.level_at(tank.runs_dry_at()) == 0
  if level > 0 { expect tank.level_at(tank.runs_dry_at() - 1s) > 0 }
}

test "ranks are in the order of water per resident" (
  a: Liters,
  in_a: Residents,
  b: Liters,
  in_b: Residents,
) {
  expect (supply_rank(a, in_a) < supply_rank(b, in_b)) == (a * in_b < b * in_a)
}
