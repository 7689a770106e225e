// How numbers are put into words on the screen.
import time { Date }
import ./heat { Heat }
import ./sun { Latitude, Sun }

pub fn date(day: Date) -> Text {
  "{day.day} {time.month_names[day.month - 1].first_bytes(3)} {day.year}"
}

pub fn latitude(degrees: Latitude) -> Text {
  "{degrees.abs().text().without_trailing_zeros()}°{if degrees < 0 { "S" } else { "N" }}"
}

const compass_points: [Str; 8] = ["N", "NE", "E", "SE", "S", "SW", "W", "NW"]

pub fn sun_position(sun: Sun) -> Text {
  if not sun.is_up() { return "sun down" }
  point = (sun.azimuth() / 45.0).round().to_int() else panic("an azimuth is finite")
  "sun {sun.elevation().to_fixed(0)}° up in the {compass_points[point % 8]}"
}

// The tens of a heat out of 100.
pub fn heat_digit(level: Heat) -> Int { min(level / 100, 9) }

expect latitude(-33.8) == "33.8°S" and latitude(40) == "40°N"
expect sun_position(Sun { east: -0.1, north: 0.7, up: 0.707 }) == "sun 45° up in the N"
