test "case, spaces and punctuation don't make another address" {
  expect spelling_key(each("12/A", "12-a", " 12 A ", "12a.", "12\u{200b}A", "12\u{a0}A")) == "12a"
  expect spelling_key("T.T.K. Road") == spelling_key("ttk road")
}

test "doors whose digits are grouped differently stay apart" {
  expect spelling_key("1/23") == spelling_key("1 - 23")
  expect spelling_key("1/23") != spelling_key(each("12/3", "123"))
}

test "a word for the door only goes from the start, and before a number" {
  expect door_key(each("No 0", "000", "door-00")) == "0"
  expect door_key("No. 007/0100-B08") == "7/100b8"
  expect ["No", "No A1", "1 No 2", "North 1", "எண் 01"].map(door => door_key(door))
    == ["no", "noa1", "1no2", "north1", "எண்1"]
}

test "a Tamil name keeps its vowel signs" { expect spelling_key("கோயில் தெரு") == "கோயில்தெரு" }

test "a name needs more than punctuation" { expect Name.of(each("", " ", "--")) is none }

test "Chennai Central is 15 km from the airport" {
  central = Location { latitude: 13.0827, longitude: 80.2757 }.position()
  airport = Location { latitude: 12.9941, longitude: 80.1709 }.position()
  expect 14_950 < central.squared_meters_to(airport).isqrt() < 15_050
}
