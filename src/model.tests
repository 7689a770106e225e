// A plain model of a sitting with the program, written from README.md and NOTES.md. It keeps only
// what the owner has chosen, and works out every number afresh from the sun and the map.
import time { Date }
import ./block { Block, Spot }
import ./daytime
import ./heat { Sky }
import ./sun { Almanac, Latitude }

// What she can do: press a key, with N, E, S and W for the arrows.
pub const actions = "NESW pu,.<>[]\{}-+"

pub fn keys_for(action: Char) -> Text {
  match action {
    'N' => "\x1b[A"
    'E' => "\x1b[C"
    'S' => "\x1b[B"
    'W' => "\x1b[D"
    else => "{action}"
  }
}

const streets: List<List<Str>> = [["4%#T,", ".#H#W", "T_#3."]]

// What her file says. Nothing in it is a default, so that a setting that's ignored is noticed.
data File {
  street: Size = 0,
  date: Date = Date.of(2027, 6, 30) else panic("not a date"),
  latitude: Int = 41,
  start: Int = 16 * 3600 + 20 * 60,
  noon: Int = 13 * 3600 + 10 * 60,
  square: Int = 4,
  pace: Int = 170,
}

pub type Model {
  file: File = File {},
  date: Date = File {}.date,
  latitude: Int = File {}.latitude,
  start: Int = File {}.start,
  letters: Text = "",
}

pub fn Model.new() -> Model { Model {} }

pub fn Model.file_text(self) -> Text {
  """
    ; Her own words: these stay.
    date: {@file.date}
    latitude: {@file.latitude}  ; north
    start: {daytime.format(@file.start)}
    noon: {daytime.format(@file.noon)}
    square: {@file.square}
    pace: {@file.pace}

    {streets[@file.street].join("\n")}
    """
}

fn Model.block(self) -> Block { Block.from_rows(streets[@file.street], @file.square) }

// A step or a minute's pause, and what the dog finds when it ends.
data Stop { spot: Spot, time: Int, seconds: Int, is_step: Bool, is_sunny: Bool, heat: Int }

fn Model.spot_after(self, letters: Str) -> Spot {
  home = @block().home
  Spot {
    x: home.x + letters.count("E") - letters.count("W"),
    y: home.y + letters.count("S") - letters.count("N"),
  }
}

fn Model.stop_after(self, letters: Str, start: Int) -> Stop {
  pauses = letters.count("P")
  time = start + (letters.size - pauses) * @file.pace + pauses * 60
  (block, spot) = (@block(), @spot_after(letters))
  sky = Sky.at(
    block,
    Almanac { date: @date, latitude: Latitude(@latitude), noon: @file.noon },
    time,
  )
  is_step = not letters.ends_with("P")
  Stop {
    spot,
    time,
    seconds: if is_step { @file.pace } else { 60 },
    is_step,
    is_sunny: sky.is_sunny(block, spot),
    heat: sky.heat(block, spot),
  }
}

fn Model.stops(self, letters: Str, start: Int) -> List<Stop> {
  List.filled_by(letters.size, i => @stop_after(letters[..i + 1], start))
}

fn Model.step(edit self, letter: Str) {
  if @block().is_walkable(@spot_after(@letters + letter)) { @letters.add(letter) }
}

fn Model.shift_start(edit self, minutes: Int) { @start = (@start + minutes * 60).floor_mod(86_400) }

fn Model.shift_date(edit self, months: Int, days: Int) {
  @date = @date.plus_months(months)?.plus_days(days) else panic("the calendar ends")
}

pub fn Model.act(edit self, action: Char) {
  match action {
    'N' | 'E' | 'S' | 'W' => @step("{action}")
    ' ' => @letters.add("P")
    'p' => @letters.add("PPPPPPPPPP")
    'u' => _ = @letters.pop()
    ',' => @shift_start(-10)
    '.' => @shift_start(10)
    '<' => @shift_start(-60)
    '>' => @shift_start(60)
    '[' => @shift_date(0, -1)
    ']' => @shift_date(0, 1)
    '{' => @shift_date(-1, 0)
    '}' => @shift_date(1, 0)
    '-' => @latitude = max(@latitude - 1, -90)
    '+' => @latitude = min(@latitude + 1, 90)
    else => panic("not an action")
  }
}

fn load(stops: [Stop]) -> Int { stops.sum(stop => stop.heat * stop.seconds) }

// Heat is shown out of 100 and time in minutes, and both are rounded up.
fn shown_load(stops: [Stop]) -> Text { ((load(stops) + 599) / 600).with_commas() }

fn shown_heat(stop: Stop) -> Int { (stop.heat + 9) / 10 }

fn shown_time(seconds: Int) -> Text {
  match seconds {
    0..=59 => "{seconds}s"
    60..=3599 => "{seconds / 60}m {(seconds % 60).zero_pad(2)}s"
    else => "{seconds / 3600}h {(seconds / 60 % 60).zero_pad(2)}m"
  }
}

fn steps(count: Int) -> Text { count.with_noun("step", "steps") }

// The strip's mark for each move.
fn marks(stops: [Stop]) -> Text {
  stops.map(stop => if not stop.is_step { "p" } else if stop.is_sunny { "*" } else { "░" }).join("")
}

fn stretches(stops: [Stop]) -> List<Int> {
  marks(stops).replace("p", "").replace("░", " ").words().map(run => run.size)
}

fn Model.longest_dry(self, stops: [Stop]) -> Int {
  var longest = 0, dry = 0
  for stop in stops {
    has_water = @block().at(stop.spot) is :home | :water_stop
    if stop.is_step or not has_water { dry += stop.seconds }
    longest = max(longest, dry)
    if has_water { dry = 0 }
  }

  longest
}

// Each of these ends a row of the map's screen.
pub fn Model.map_rows(self) -> List<Text> {
  (stops, now) = (@stops(@letters, @start), @stop_after(@letters, @start))
  (sunny, shaded) = (marks(stops).count("*"), marks(stops).count("░"))
  length = @letters.size - @letters.count("P")
  surface = @block().at(now.spot).surface() else panic("the dog is off the ground")
  hottest = stops.first_where(stop => stops.all(other => other.heat <= stop.heat))
  [
    "Underfoot at {daytime.format(now.time)}:{(now.time % 60).zero_pad(2)}",
    "{surface.name} in {if now.is_sunny { "sun" } else { "shade" }} heat {shown_heat(now)}",
    "{steps(length)} {length * @file.square} m, {shown_time(now.time - @start)}",
    "sunny + shaded {sunny} + {shaded}",
    "exposed stretches {stretches(stops).size}",
    "longest stretch {steps(stretches(stops).max() else 0)}",
    "water stops {stops.count(stop => stop.is_step and @block().at(stop.spot) is :water_stop)}",
    "longest dry {shown_time(@longest_dry(stops))}",
    "hottest ground {hottest.map(stop => "{shown_heat(stop)} at {daytime.format(stop.time)}") else "-"}",
    "heat load {shown_load(stops)}",
    if stops.size <= 74 { "sun {marks(stops)}" } else { "sun …{marks(stops.last_items(74))}" },
  ]
}
