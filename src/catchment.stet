// The filling points that may serve a building.
import ./loads { fits_lane }
import ./plan { Applicant, Source, are_reaches }

// How much further than the nearest filling point a building's water may come from.
const detour_meters = 5_000

pub fn reaches(sources: [Source], applicants: [Applicant]) -> List<List<Size>> {
  claim are_reaches(result, sources, applicants)
  claim every at, applicant in applicants { result[at] == sources_in_reach(sources, applicant) }

  applicants.map(applicant => sources_in_reach(sources, applicant))
}

spec fn can_supply(source: Source, applicant: Applicant) -> Bool {
  source.water > 0 and any vehicle in source.vehicles {
    applicant.lane_width is not some(width) or vehicle.width <= width
  }
}

fn meters_between(source: Source, applicant: Applicant) -> Int {
  source.position.squared_meters_to(applicant.position).isqrt()
}

// These are nearest first. Sources without water only count if no other has a tanker that fits.
pub fn sources_in_reach(sources: [Source], applicant: Applicant) -> List<Size> {
  claim every at in result { at < sources.size }

  // Of the sources that can supply it, it reaches just those within 5 km of the nearest.
  claim every at, source in sources {
    if can_supply(source, applicant) {
      result.has(at) == every other in sources {
        if can_supply(other, applicant) {
          meters_between(source, applicant) <= meters_between(other, applicant) + 5_000
        }
      }
    }
  }

  var able = List<(Int, Size)>()
  for at, source in sources {
    invariant every (meters, one) in able {
      one < at
        and meters == meters_between(sources[one], applicant)
        and (sources[one].water == 0 or can_supply(sources[one], applicant))
    }

    invariant every one in 0..at {
      if can_supply(sources[one], applicant) {
        able.has((meters_between(sources[one], applicant), one))
      }
    }

    if source.vehicles.any(vehicle => fits_lane(vehicle.width, applicant.lane_width)) {
      able.push((meters_between(source, applicant), at))
    }
  }

  if able.any(((_, at)) => sources[at].water > 0) {
    able.retain(((_, at)) => sources[at].water > 0)
  }

  (nearest, nearest_at) = able.min() else return []
  near = able.filter(((meters, _)) => meters <= nearest + detour_meters).sorted()
  reach = near.map(((_, at)) => at)
  prove every source in sources {
    if can_supply(source, applicant) {
      can_supply(sources[nearest_at], applicant)
        and nearest == meters_between(sources[nearest_at], applicant)
    }
  }

  prove every at, source in sources {
    if can_supply(source, applicant) and meters_between(source, applicant) <= nearest + 5_000 {
      reach.has(at)
    }
  } by {
    prove near.has((meters_between(source, applicant), at))
  }

  reach
}
