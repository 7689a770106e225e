// What the tests of several modules share.
import time { Date }
import ./sun { Almanac, Latitude }

pub fn almanac(date: Str = "2027-07-15", latitude: Latitude = 34) -> Almanac {
  Almanac { date: Date.parse(date) else panic("not a date"), latitude }
}
