import ./samples { dawn }
import ./tank { Liters }

fn applicant(held: Liters, room: Liters, lane_width: Width? = none) -> Applicant {
  Applicant {
    need: Need { held, room, residents: 20 },
    position: Position { north: 2_500, east: 0 },
    lane_width,
  }
}

// Each applicant's liters that are carried, rationed and left for lack of a tanker.
fn outcomes(water: Size, applicants: [Applicant], day: Duration = 14h) -> List<(Int, Int, Int)> {
  vehicles: List<Vehicle> = [
    Vehicle { capacity: 12_000, width: 240, free_at: dawn },
    Vehicle { capacity: 1_000, width: 160, free_at: dawn },
  ]
  source = Source { position: Position { north: 0, east: 0 }, water, vehicles, closes: dawn + day }
  plan_day([source], applicants).outcomes.map(each => {
    (carried, cut) = (Int(each.carried), Int(each.cut))
    if each.lack is some(:water(_)) { (carried, cut, 0) } else { (carried, 0, cut) }
  })
}

test "with enough water and tankers, every tank is filled" {
  expect outcomes(50_000, [applicant(0, 6_000), applicant(2_000, 30_000)])
    == [(6_000, 0, 0), (30_000, 0, 0)]
}

test "a lack of water is told apart from a lack of tankers" {
  expect outcomes(4_000, [applicant(0, 6_000), applicant(2_000, 4_000)])
    == [(3_000, 3_000, 0), (1_000, 3_000, 0)]
  expect outcomes(50_000, [applicant(0, 20_000)], day: 1h) == [(13_000, 0, 7_000)]
}

test "water that no tanker can take up a narrow lane goes to a building that was rationed" {
  applicants = [applicant(0, 9_000, lane_width: 160), applicant(0, 9_000)]
  expect outcomes(8_000, applicants) == [(4_000, 5_000, 0), (4_000, 5_000, 0)]
  expect outcomes(8_000, applicants, day: 1h) == [(1_000, 0, 8_000), (7_000, 2_000, 0)]
}

test "a tanker's last trip also takes the water that it has no time to bring to another" {
  far = Applicant { ..applicant(0, 9_000), position: Position { north: -2_500, east: 0 } }
  outcome = outcomes(8_000, [applicant(0, 9_000), far], day: 40m)
  expect outcome == [(7_000, 2_000, 0), (1_000, 0, 8_000)]
}

test "when small shares take too many stops, fewer and larger ones use more of the water" {
  carried = outcomes(40_000, List.filled(200, applicant(0, 9_000))).sum(((liters, _, _)) => liters)
  expect carried > 40_000 - 200
}
