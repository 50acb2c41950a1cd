test "a day runs from six to eight in Chennai, and the next can be booked once it closes" {
  day = Date { year: 2027, month: 12, day: 31 }
  expect local_text(opens(day)) == "2027-12-31T06:00:00+05:30"
  expect local_text(closes(day)) == "2027-12-31T20:00:00+05:30"
  expect current_day(opens(day) - 6h) == day and current_day(closes(day) - 1ms) == day
  expect current_day(closes(day)) == Date { year: 2028, month: 1, day: 1 }
}
