// The lemmas that prove the claims of src/taking_back.stet.
part of taking_back

proof fn fitting_makes_it_valid(
  state: State,
  fitted: State,
  unsent: State,
  tanker: Text,
  day: Date,
  point: Text,
) {
  require is_valid_but(unsent, :departure(tanker, day, point))
  require is_trimmed(fitted, unsent) and suits_tanker(fitted, tanker)
  require is_trimmed(state, fitted) and valid.fits_allowance(state, day, point)
  claim is_valid(state)

  cuts_keep_it_valid(fitted, unsent, :departure(tanker, day, point))
  cuts_keep_it_valid(state, fitted, :allowance(day, point))
}

proof fn unsending_keeps_the_rest_valid(
  state: State,
  was: State,
  id: Text,
  sent: Trip,
  unsent: Trip,
) {
  require was.trips.row(id) == sent and unsent.is_unsent(sent)
  require has_only_changed(state, was, id, if unsent.stops.size == 0 { none } else { some(unsent) })
    and identical(state.allotments, was.allotments)
  require every one: Text {
    if was.trips.row(one) is some(other)
        and other.departure is none
        and other.tanker == sent.tanker {
      other.returns <= sent.starts or sent.returns <= other.starts
    }
  }

  claim if is_valid(was) and is_unrecorded(was, id) {
    is_valid_but(state, :departure(sent.tanker, sent.day, sent.filling_point))
  }

  prove every day: Date {
    every point: Text {
      (day == sent.day and point == sent.filling_point)
        or (Tally.unsent_from(day, point).on_trip(unsent) == 0
          and Tally.unsent_from(day, point).on_trip(sent) == 0)
    }
  }

  prove every day: Date {
    every point: Text {
      (day == sent.day and point == sent.filling_point)
        or (tallied(state, :unsent_from(day, point)) == tallied(was, :unsent_from(day, point))
          and valid.drawn(state, day, point) == valid.drawn(was, day, point))
    }
  }
}
