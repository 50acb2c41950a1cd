import ./fitting
import ./samples { booked_town, cuts_of, dawn, report }
import ./state { NarrowLane }
import ./withdrawals

test "a trip that has lapsed is cut because it wasn't sent, whatever happens that night" {
  var state = booked_town()
  night = dawn + 15h
  match each("report", "tanker", "lane", "withdrawal") {
    "report" => report(edit state, "a", 6_000, night)
    "tanker" => {
      expect state.tankers.update("tanker", tanker => { tanker.in_service = false })
      fitting.fit_to_tanker(edit state, "tanker", night)
    }
    "lane" => {
      lane = state.building("a").lane
      state.narrow_lanes.put(lane.key(), NarrowLane { lane, width_cm: 239 })
      fitting.fit_to_lane(edit state, lane, night)
    }
    else => withdrawals.withdraw(edit state, "a", night)
  }

  expect cuts_of(state, "a") == ["6000 not_sent"]
}
