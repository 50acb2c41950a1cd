// Rows that the tests of the stored data share.
import ./address { Lane, Location }
import ./state { Building }
import ./tank { Liters, Tank }

// 06:00 in Chennai on 2027-03-01.
pub const dawn = Moment.from_seconds(1_803_861_000)
pub const mylapore = Location { latitude: 13.034, longitude: 80.27 }

pub fn building(caretaker: Str, door: Str, level: Liters = 0) -> Building {
  Building {
    caretaker,
    name: "Flats",
    door,
    lane: Lane { pincode: 600_004, name: "Mada Street" },
    location: mylapore,
    tank: Tank { size: 6_000, residents: 20, level, as_of: dawn },
  }
}
