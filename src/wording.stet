// How numbers are put into words on the screen.
import time { Date }
import ./daytime { hour, minute }
import ./heat { Avoid, Heat, is_hot }
import ./sun { Latitude, Sun }
import ./tally { Load }

pub fn date(day: Date) -> Text {
  "{day.day} {time.month_names[day.month - 1].first_bytes(3)} {day.year}"
}

pub fn latitude(degrees: Latitude) -> Text {
  "{degrees.abs().text().without_trailing_zeros()}°{if degrees < 0 { "S" } else { "N" }}"
}

const compass_points: [Str; 8] = ["N", "NE", "E", "SE", "S", "SW", "W", "NW"]

pub fn sun_position(sun: Sun) -> Text {
  if not sun.is_up() { return "sun down" }
  point = (sun.azimuth() / 45.0).round().to_int() else panic("an azimuth is finite")
  "sun {sun.elevation().to_fixed(0)}° up in the {compass_points[point % 8]}"
}

pub fn duration(seconds: Int) -> Text {
  if seconds < minute { return "{seconds}s" }
  if seconds < hour {
    return "{seconds / minute}m {(seconds % minute).zero_pad(2)}s"
  }

  "{seconds / hour}h {(seconds % hour / minute).zero_pad(2)}m"
}

pub fn minutes_and_seconds(seconds: Int) -> Text {
  whole = (seconds / minute).with_noun("minute", "minutes")
  rest = (seconds % minute).with_noun("second", "seconds")
  if seconds < minute { rest } else if seconds % minute == 0 { whole } else { "{whole} {rest}" }
}

// As in "map, date and route".
pub fn list(names: [Text]) -> Text {
  if names.size < 2 { return names.join("") }
  "{names[..names.size - 1].join(", ")} and {names[names.size - 1]}"
}

// Heat is shown out of 100. It's rounded up here and in `load`, so that some never reads as none.
pub fn heat_level(level: Heat) -> Int { level.ceil_div(10) }

// Ground is hot exactly when the screen would show her `avoid`, or more.
claim every level: Heat, avoid: Avoid { is_hot(level, avoid) == (heat_level(level) >= avoid) }

// A minute on ground of heat 50 is a load of 50.
pub fn load(total: Load) -> Text { total.ceil_div(10 * minute).with_commas() }

// The tens of a heat out of 100.
pub fn heat_digit(level: Heat) -> Int { min(heat_level(level) / 10, 9) }

expect duration(59) == "59s" and duration(65) == "1m 05s" and duration(3_725) == "1h 02m"

expect [59, 60, 841].map(seconds => minutes_and_seconds(seconds))
  == ["59 seconds", "1 minute", "14 minutes 1 second"]

expect load(500 * minute) == "50" and load(1) == "1"
expect latitude(-33.8) == "33.8°S" and latitude(40) == "40°N"
expect sun_position(Sun { east: -0.1, north: 0.7, up: 0.707 }) == "sun 45° up in the N"
