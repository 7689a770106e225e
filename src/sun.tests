import ./daytime { minute }
import ./testing/helpers { almanac }

test "the noon sun is as high as the season and the latitude make it" {
  expect almanac("2027-06-21", 40).sun(12 * hour).elevation().is_near(73.44, 0.1)
  expect almanac("2027-12-22", 40).sun(12 * hour).elevation().is_near(26.56, 0.1)
  expect almanac("2027-03-20", 0).sun(12 * hour).elevation().is_near(90.0, 0.3)
}

test "the noon sun is south of New York and north of Sydney" {
  expect almanac("2027-07-15", 40.7).sun(12 * hour).north < 0.0
  expect almanac("2027-01-15", -33.87).sun(12 * hour).north > 0.0
}

// The worked example of NREL's Solar Position Algorithm: Golden, Colorado, at 12:30:30, on a day
// when the sun was highest at 11:46:05.
test "it agrees with a published position" {
  golden = Almanac { ..almanac("2003-10-17", 39.74), noon: 11 * hour + 46 * minute + 5 }

  sun = golden.sun(12 * hour + 30 * minute + 30)
  expect sun.elevation().is_near(39.89, 0.2) and sun.azimuth().is_near(194.34, 0.2)
}

test "at an equinox it rises in the east at six, and sets in the west at six" {
  equinox = almanac("2027-03-20", each(-60, 0, 45))
  expect not equinox.sun(5 * hour + 55 * minute).is_up()
    and equinox.sun(6 * hour + 5 * minute).is_up()
  expect equinox.sun(6 * hour).azimuth().is_near(90.0, 1.0)
  expect equinox.sun(18 * hour).azimuth().is_near(270.0, 1.0)
}

test "the Arctic has a midnight sun and a polar night" {
  time = each(0..24) * hour
  expect almanac("2027-06-21", each(70, 90)).sun(time).is_up()
  expect not almanac("2027-12-22", 70).sun(time).is_up()
}

test "a time past midnight belongs to the next date" {
  late = almanac("2027-03-31", 50).sun(day + 9 * hour)
  expect late.elevation().is_near(almanac("2027-04-01", 50).sun(9 * hour).elevation(), 0.000_001)
}

test "shade never gets more light than open ground, and night gets none" (any: Almanac, time: i32) {
  sun = any.sun(time)
  expect sun.light_in_shade() <= sun.light_in_open()
  expect sun.is_up() or sun.light_in_open() == 0
}

expect Sun { east: 0.0, north: 0.0, up: 1.0 }.light_in_open() == 1000

// At 30° up, the beam crosses twice the air, and Meinel's formula leaves 80.7% of it.
test "a lower sun is dimmed by the air, and shade has 12% of the light before that" {
  low = Sun { east: 0.866, north: 0.0, up: 0.5 }
  expect low.light_in_open() == 415 and low.light_in_shade() == 60
}
