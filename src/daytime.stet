// Times by the owner's clock.

// Seconds since the midnight that began the chosen date. It's negative on the evening before, and
// keeps counting past the next midnight.
pub type Time = Int

pub const minute = 60
pub const hour = 3_600
pub const day = 86_400

pub type TimeOfDay = Int where 0 <= it < day

// Reads a time such as 7:05 or 19:30.
pub fn parse(text: Str) -> TimeOfDay? {
  (hour_digits, some(minute_digits)) = text.cut(':') else return none
  hours = try hour_digits.parse_digits(10)
  minutes = try minute_digits.parse_digits(10)
  if hours > 23 or minutes > 59 or minute_digits.size != 2 { return none }
  hours * hour + minutes * minute
}

// What a clock shows at this time, to the minute.
pub fn format(time: Time) -> Text {
  since_midnight = time.floor_mod(day)
  "{(since_midnight / hour).zero_pad(2)}:{(since_midnight % hour / minute).zero_pad(2)}"
}

pub fn format_seconds(time: Time) -> Text { "{format(time)}:{time.floor_mod(minute).zero_pad(2)}" }

expect parse("7:05") == 7 * hour + 5 * minute and parse("23:59") == day - minute
expect ["24:00", "12:60", "12:5", "12", "-1:00", "3pm", ""].all(text => parse(text) is none)
expect format(day + 9 * hour + 5 * minute + 59) == "09:05"
