// The filling points that may serve a building.
import ./loads { fits_lane }
import ./plan { Applicant, Source }

// How much further than the nearest filling point a building's water may come from.
const detour_meters = 5_000

// These are nearest first. Sources without water only count if no other has a tanker that fits.
pub fn sources_in_reach(sources: [Source], applicant: Applicant) -> List<Size> {
  var able = List<(Int, Size)>()
  for at, source in sources {
    if source.vehicles.any(vehicle => fits_lane(vehicle.width, applicant.lane_width)) {
      able.push((source.position.squared_meters_to(applicant.position).isqrt(), at))
    }
  }

  if able.any(((_, at)) => sources[at].water > 0) {
    able.retain(((_, at)) => sources[at].water > 0)
  }

  (nearest, _) = able.min() else return []
  able.filter(((meters, _)) => meters <= nearest + detour_meters).sorted().map(((_, at)) => at)
}
