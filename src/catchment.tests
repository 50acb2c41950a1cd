import ./address { Meters, Position }
import ./loads { Vehicle }
import ./rationing { Need }
import ./samples { dawn }
import ./state { Width }

fn source(north: Meters, water: Size, width: Width = 240) -> Source {
  Source {
    position: Position { north, east: 0 },
    water,
    vehicles: [Vehicle { capacity: 9_000, width, free_at: dawn }],
    closes: dawn + 14h,
  }
}

fn dry_buildings(count: Size, lane_width: Width? = none) -> List<Applicant> {
  need = Need { held: 0, room: 6_000, residents: 20 }
  List.filled(count, Applicant { need, position: Position { north: 0, east: 0 }, lane_width })
}

test "with enough water, a building is served from the nearest filling point" {
  expect assign([source(3_000, 50_000), source(1_000, 50_000)], dry_buildings(2))
    == [some(1), some(1)]
}

test "filling points near each other share a shortage" {
  expect assign([source(1_000, 2_000), source(3_000, 4_000)], dry_buildings(3))
    == [some(0), some(1), some(1)]
}

test "a trickle at the nearest filling point doesn't keep a building from a full one" {
  expect assign([source(1_000, 1), source(6_000, 50_000)], dry_buildings(1)) == [some(1)]
}

test "water only comes from across the city if there's none nearer" {
  expect assign([source(1_000, 2_000), source(20_000, 50_000)], dry_buildings(1)) == [some(0)]
  expect assign([source(1_000, 0), source(20_000, 50_000)], dry_buildings(1)) == [some(1)]
}

test "a narrow lane is served from where a tanker fits it" {
  sources = [source(1_000, 50_000), source(9_000, 50_000, width: 180)]
  expect assign(sources, dry_buildings(1, lane_width: 180)) == [some(1)]
  expect assign(sources, dry_buildings(1, lane_width: 179)) == [none]
}
