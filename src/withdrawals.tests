import ./samples { booked, booked_town, dawn }

test "withdrawing leaves the neighbors' stops alone" {
  var state = booked_town()
  withdraw(edit state, "b", dawn)
  expect booked(state) == ["a=6000", "c=600"] and not state.requests.has("b")
}
