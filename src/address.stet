// Where a building is, as people write it and as a point on the map.
import json { Json }
import unicode

pub type Name = Text
  where it.char_count() <= 100 and not spelling_key(it).is_empty(),
    "needs a letter or a digit, and at most 100 characters"

pub type Pincode = Int where 600_000 <= it <= 699_999

// A lane's name is only unique within its postal area.
pub data Lane is Json { pincode: Pincode, name: Name }
pub type LaneKey = (Int, Text)

// Narrow lanes are stored under this key, so a change to it needs a step in src/upgrade.stet.
pub fn Lane.key(self) -> LaneKey { (@pincode, lane_name_key(@name)) }

// "Street" and "Road" at the end are the same as "St" and "Rd". They needn't follow a gap, since
// "MadaStreet" is the same name as "Mada Street".
fn lane_name_key(name: Str) -> Text {
  spelled = spelling_key(name)
  if spelled.strip_suffix("street") is some(start) { return start + "st" }
  if spelled.strip_suffix("road") is some(start) { return start + "rd" }
  spelled
}

// What's left of a name without its case, spaces and punctuation. A gap between two digits is
// kept, since doors 1/23 and 12/3 are different buildings.
pub fn spelling_key(name: Str) -> Text {
  var key = "", follows_digit = false, follows_gap = false
  for letter in unicode.name_key(name).chars {
    if is_gap(letter) {
      follows_gap = true
      continue
    }

    if follows_digit and follows_gap and letter.is_digit() { key.push('/') }
    key.push_char(letter)
    follows_digit = letter.is_digit()
    follows_gap = false
  }

  key
}

// What's left of a door's spelling key without a word such as "Door No." before its number, or any
// number's leading zeros.
pub fn door_key(door: Str) -> Text {
  spelled = spelling_key(door)
  start = spelled.bytes.find_where(byte => byte.is_digit()) else 0
  rest = if spelled[..start] is "no" | "door" | "doorno" | "dno" {
    spelled[start..]
  } else {
    spelled[..]
  }

  var key = "", is_bare_zero = false, follows_digit = false
  for letter in rest.chars {
    replaces_zero = is_bare_zero and letter.is_digit()
    if replaces_zero { _ = key.pop() }
    key.push_char(letter)
    is_bare_zero = letter == '0' and (replaces_zero or not follows_digit)
    follows_digit = letter.is_digit()
  }

  key
}

fn is_gap(letter: Char) -> Bool {
  letter.is_space()
    or unicode.is_punctuation_or_symbol(letter)
    or unicode.is_default_ignorable(letter)
    or not unicode.is_printable(letter)
}

// These take in the Chennai metropolitan area, and catch a pair that was given the wrong way round.
pub type Latitude = F64 where 12.4 <= it <= 13.6
pub type Longitude = F64 where 79.5 <= it <= 80.4
pub data Location is Json { latitude: Latitude, longitude: Longitude }

// A location on a flat map, which over one city is right to within 1%.
pub data Position { north: Meters, east: Meters }
pub type Meters = Int where -100_000 <= it <= 100_000

// The map's middle is 13°N 80°E, and the factors are the meters in a degree there.
pub fn Location.position(self) -> Position {
  Position {
    north: whole_meters((@latitude - 13.0) * 110_630.0),
    east: whole_meters((@longitude - 80.0) * 108_480.0),
  }
}

fn whole_meters(meters: F64) -> Meters {
  meters.round().to_int() else panic("a location is finite")
}

pub fn Position.squared_meters_to(self, other: Position) -> Size {
  (north, east) = (@north - other.north, @east - other.east)
  north * north + east * east
}
