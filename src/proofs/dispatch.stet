// The terms and lemmas that prove the claims of src/dispatch.stet.
part of dispatch

proof fn sending_keeps_it_valid(state: State, was: State, id: Text, unsent: Trip, sent: Trip) {
  require was.trips.row(id) == unsent
    and valid.has_only_changed(state, was, id, sent)
    and identical(state.allotments, was.allotments)
  require unsent.departure is none
    and sent == Trip { ..unsent, departure: sent.departure }
    and sent.departure?.liters == load_of(unsent)
  claim if is_valid(was) { is_valid(state) }

  prove every day: Date {
    every one: Text {
      Tally.on_day(day, one).on_trip(sent) == Tally.on_day(day, one).on_trip(unsent)
        and Tally.unsent_from(day, one).on_trip(sent) == 0
        and Tally.unsent_from(day, one).on_trip(unsent) == valid.drawn_by(sent, day, one)
    }
  }

  prove every time: Moment {
    every one: Text {
      Tally.due_by(one, time).on_trip(sent) == Tally.due_by(one, time).on_trip(unsent)
    }
  }
}
