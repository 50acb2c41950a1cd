import random { Rng }

test "case, spaces and punctuation don't make another address" {
  expect spelling_key(each("12/A", "12-a", " 12 A ", "12a.", "12\u{200b}A", "12\u{a0}A")) == "12a"
  expect spelling_key("T.T.K. Road") == spelling_key("ttk road")
}

test "doors whose digits are grouped differently stay apart" {
  expect spelling_key("1/23") == spelling_key("1 - 23")
  expect spelling_key("1/23") != spelling_key(each("12/3", "123"))
}

test "a word for the door only goes from the start, and before a number" {
  expect door_key(each("No 0", "000", "door-00")) == "0"
  expect door_key("No. 007/0100-B08") == "7/100b8"
  expect ["No", "No A1", "1 No 2", "North 1", "எண் 01"].map(door => door_key(door))
    == ["no", "noa1", "1no2", "north1", "எண்1"]
}

// Any way of writing these letters, with gaps and capitals anywhere.
fn any_spelling(edit rng: Rng, letters: Str) -> Text {
  letters.chars
    .map(letter => {
      gap = ["", "", "", " ", ".", ". ", "-", "'"][rng.below(8)]
      if rng.below(2) == 0 { "{letter}{gap}" } else { "{letter}{gap}".upper_ascii() }
    })
    .join("")
}

test "however two lanes are written, they match just if they're the same lane" (seed: u64) {
  var rng = random.new(seed)
  starts = ["mada", "stmarys", "streetmarys", "rdcolony", "roadcolony", "east", "3rd", "கோயில்"]
  kinds = [["street", "st"], ["road", "rd"], ["lane", "lane"], ["ln", "ln"], ["str", "str"]]
  written = List.filled_by(30, _ => {
    (start, kind) = (rng.below(starts.size), rng.below(kinds.size))
    name = any_spelling(edit rng, starts[start] + kinds[kind][rng.below(2)])
    ((start, kind), Lane { pincode: 600_004, name })
  })

  for (one, first) in written {
    for (other, second) in written { expect (first.key() == second.key()) == (one == other) }
  }
}

test "a Tamil name keeps its vowel signs" { expect spelling_key("கோயில் தெரு") == "கோயில்தெரு" }

test "a name needs more than punctuation" { expect Name.of(each("", " ", "--")) is none }

test "Chennai Central is 15 km from the airport" {
  central = Location { latitude: 13.0827, longitude: 80.2757 }.position()
  airport = Location { latitude: 12.9941, longitude: 80.1709 }.position()
  expect 14_950 < central.squared_meters_to(airport).isqrt() < 15_050
}
