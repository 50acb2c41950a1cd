// Brings what an earlier release stored up to today's rules, before any request is served.
import server/rules
import ./fitting
import ./state { State, database }
import ./valid { is_revised, is_valid }

pub fn run() {
  database.change(rules.no_caller(), (state, tx) => merge_lanes(edit state, tx.now))
}

// An earlier release told "St" from "Street". Of the entries that now name one lane, the narrowest
// stays. Even an entry that keeps its key may now cover more buildings, so each lane is fitted.
fn merge_lanes(edit state: State, now: Moment) {
  claim if is_valid(old state) { is_revised(state, old state) }

  if state.has_merged_lanes { return }
  state.has_merged_lanes = true
  for (key, narrow) in state.narrow_lanes.all().to_list() {
    invariant if is_valid(old state) { is_revised(state, old state) }

    if key != narrow.lane.key() {
      state.narrow_lanes.remove(key)
      if state.lane_width(narrow.lane) is not some(width) or narrow.width_cm < width {
        state.narrow_lanes.put(narrow.lane.key(), narrow)
      }
    }

    fitting.fit_to_lane(edit state, narrow.lane, now)
  }
}
