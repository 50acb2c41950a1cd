// Chooses the filling point that serves each building.
import ./loads { fits_lane }
import ./plan { Applicant, Source }
import ./rationing { ration }

// How much further than the nearest filling point a building's water may come from.
const detour_meters = 5_000

// Returns each applicant's source, or none if no tanker anywhere fits its lane. The applicants come
// neediest first.
//
// Each takes the nearest source that can still cover its share of the whole city's water, or else
// the one with the most left. So a source that's short sheds buildings to those around it.
pub fn assign(sources: [Source], applicants: [Applicant]) -> List<Size?> {
  shares = ration(applicants.map(each => each.need), sources.sum(source => source.water))
  var unclaimed = sources.map(source => Int(source.water)), chosen = List<Size?>()
  for at, applicant in applicants {
    options = sources_in_reach(sources, applicant)
    choice = options.first_where(source => unclaimed[source] >= shares[at])
      else options.max_by(source => unclaimed[source])
    if choice is some(source) { unclaimed[source] -= shares[at] }
    chosen.push(choice)
  }

  chosen
}

// These are nearest first. Sources without water only count if no other has a tanker that fits.
fn sources_in_reach(sources: [Source], applicant: Applicant) -> List<Size> {
  var able = List<(Int, Size)>()
  for at, source in sources {
    if source.vehicles.any(vehicle => fits_lane(vehicle.width, applicant.lane_width)) {
      able.push((source.position.squared_meters_to(applicant.position).isqrt(), at))
    }
  }

  if able.any(((_, at)) => sources[at].water > 0) {
    able.retain(((_, at)) => sources[at].water > 0)
  }

  (nearest, _) = able.min() else return []
  able.filter(((meters, _)) => meters <= nearest + detour_meters).sorted().map(((_, at)) => at)
}
