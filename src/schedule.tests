import ./address { Position }
import ./catchment
import ./loads { Vehicle }
import ./samples { dawn }
import ./turns { Turn }

type Few = Int where 0 <= it <= 8

fn late_rounds(most: Int) -> Rounds { Rounds { most, early: 0, early_with_turns: 0 } }

test "however soon the rounds are cut short, the loads are sound and leave no trip unmade" (
  points: [(Few, Few, Few); 3],
  wanted: List<(Few, Few, Few)>,
) {
  smallest = each(0, 2_000)
  sources = points.map(((north, water, width)) => Source {
    position: Position { north: north * 1_000, east: 0 },
    water: water * 5_000,
    vehicles: [Vehicle { capacity: 6_000, width: 200 + width, free_at: dawn }],
    closes: dawn + 3h,
  })

  applicants = wanted.map(((north, held, width)) => Applicant {
    need: Need { held: held * 500, room: 7_000, residents: 20 },
    position: Position { north: north * 1_000, east: 500 },
    lane_width: 200 + width,
    turn: Turn { smallest },
  })

  reaches = applicants.map(applicant => catchment.sources_in_reach(sources, applicant))
  rounds = each(late_rounds(1), late_rounds(2), Rounds {})
  Schedule { loads: timetable, has_settled } = schedule(sources, applicants, reaches, rounds)
  expect has_settled or rounds.most < 200
  carried = outcomes.carried(timetable, applicants.size)
  for at, source in sources {
    var free_at = dawn, water: Int = source.water
    for load in timetable[at] {
      expect load.starts == free_at and 0 < load.liters() <= 6_000
      for drop in load.drops {
        expect drop.liters >= max(smallest, 1) and load.starts < drop.arrives <= source.closes
        expect fits_lane(source.vehicles[0].width, applicants[drop.order].lane_width)
      }

      free_at = load.returns
      water -= load.liters()
    }

    expect water >= 0
    for one, applicant in applicants {
      expect carried[one] <= 7_000
      is_cut = 7_000 - carried[one] >= max(smallest, 1)
      if is_cut and reaches[one].has(at) and water > applicants.size and water >= smallest {
        expect not source.after(timetable[at]).has_time_for(applicant)
      }
    }
  }
}
