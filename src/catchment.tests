import ./address { Meters, Position }
import ./loads { Vehicle }
import ./rationing { Need }
import ./samples { dawn }
import ./state { Width }

fn source(north: Meters, water: Size, width: Width = 240) -> Source {
  Source {
    position: Position { north, east: 0 },
    water,
    vehicles: [Vehicle { capacity: 9_000, width, free_at: dawn }],
    closes: dawn + 14h,
  }
}

fn reach(sources: [Source], lane_width: Width? = none) -> List<Size> {
  need = Need { held: 0, room: 6_000, residents: 20 }
  sources_in_reach(sources, Applicant {
    need,
    position: Position { north: 0, east: 0 },
    lane_width,
  })
}

test "the nearest filling point comes first" {
  expect reach([source(3_000, 50_000), source(1_000, 50_000)]) == [1, 0]
}

test "a trickle at the nearest filling point doesn't keep a building from one 5 km further" {
  expect reach([source(1_000, 1), source(6_000, 50_000), source(6_001, 50_000)]) == [0, 1]
}

test "water only comes from across the city if there's none nearer" {
  expect reach([source(1_000, 2_000), source(20_000, 50_000)]) == [0]
  expect reach([source(1_000, 0), source(20_000, 50_000)]) == [1]
}

test "a narrow lane is served from where a tanker fits it" {
  sources = [source(1_000, 50_000), source(9_000, 50_000, width: 180)]
  expect reach(sources, lane_width: 180) == [1]
  expect reach(sources, lane_width: 179).is_empty()
}
