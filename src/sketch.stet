// The owner's file. A semicolon begins a comment. What comes before that on a line is a setting if
// it has a colon, and otherwise a row of the map.
import time { Date }
import ./block { Block, SquareMeters }
import ./daytime { TimeOfDay, hour }
import ./heat { Avoid }
import ./sun { Degrees, Latitude }
import ./walk { Minutes, Move, Pace }

// What she can change while the program runs, and a save writes. The file may leave any out.
pub data Choices { date: Date? = none, latitude: Latitude? = none, start: TimeOfDay? = none }

pub data Sketch {
  block: Frozen<Block>,
  choices: Choices,
  noon: TimeOfDay,
  pace: Pace,
  minutes: Minutes?,
  avoid: Avoid?,
  // This begins at home. It may be blocked, if the map has changed since it was saved.
  route: List<Move>,
}

pub type SketchError { pub message: Text }

pub table Setting | expected: Str {
  date            | "a date such as 2027-07-15"
  latitude        | "degrees north, from -90 to 90"
  start           | "a time from 00:00 to 23:59"
  noon            | "a time from 00:00 to 23:59"
  square          | "whole meters, from 1 to 1000"
  pace            | "whole seconds, from 1 to 3600"
  minutes         | "a whole number from 5 to 120"
  avoid           | "a whole number from 1 to 100"
  route           | "the letters N, E, S, W and P"
}

type Line = ignored | setting(Str, Str) | row(Str)

fn classify(line: Str) -> Line {
  text = line.trim_prefix("\u{feff}").cut(';').0.trim_end()
  if text.is_empty() { return :ignored }
  (name, some(value)) = text.cut(':') else return :row(text)
  :setting(name.trim(), value.trim())
}

// A latitude that's copied from an online map has more places than a shadow can show.
pub fn parse_latitude(text: Str) -> Latitude? {
  degrees = try text.to_float()
  if degrees.abs() <= 90.0 {
    Latitude.of(try Degrees.from_float(degrees, :half_even))
  } else {
    none
  }
}

pub fn parse_minutes(text: Str) -> Minutes? { Minutes.of(try text.to_int()) }

fn parse_route(text: Str) -> List<Move>? {
  var moves = List<Move>()
  for letter in text.chars {
    moves.push(try Move.all.first_where(move => move.letter == letter))
  }

  moves
}

type Settings {
  choices: Choices = Choices {},
  noon: TimeOfDay = 12 * hour,
  square: SquareMeters = 5,
  pace: Pace = 10,
  minutes: Minutes? = none,
  avoid: Avoid? = none,
  route: List<Move> = [],
}

// Returns false if the value isn't one that the setting can have.
fn Settings.set(edit self, setting: Setting, value: Str) -> Bool {
  match setting {
    :date => @choices.date = Date.parse(value) else return false
    :latitude => @choices.latitude = parse_latitude(value) else return false
    :start => @choices.start = daytime.parse(value) else return false
    :noon => @noon = daytime.parse(value) else return false
    :square => @square = SquareMeters.of(value.to_int() else return false) else return false
    :pace => @pace = Pace.of(value.to_int() else return false) else return false
    :minutes => @minutes = parse_minutes(value) else return false
    :avoid => @avoid = Avoid.of(value.to_int() else return false) else return false
    :route => @route = parse_route(value) else return false
  }

  true
}

fn error_at(line_number: Int, problem: Str) -> SketchError {
  SketchError { message: "line {line_number}: {problem}" }
}

pub fn Sketch.parse(text: Str) -> Sketch {
  var settings = Settings {}, seen = Set<Setting>(), rows = List<Str>(), row_lines = List<Int>()
  for index, line in text.lines() {
    match classify(line) {
      :ignored => {}
      :row(row) => {
        // Letters are buildings, so "pace 5" would pass for a row of towers.
        if Setting.all.first_where(setting => row.trim_start().starts_with(setting.name))
            is some(meant) {
          fail error_at(index + 1, "{meant.name} needs a colon after it")
        }

        rows.push(row)
        row_lines.push(index + 1)
      }
      :setting(name, value) => {
        setting = Setting.from_name(name)
          else fail error_at(index + 1, "there's no setting called \"{name}\"")
        if seen.has(setting) { fail error_at(index + 1, "{name} is set twice") }
        seen.add(setting)
        if not settings.set(setting, value) {
          fail error_at(index + 1, "{name} has to be {setting.expected}")
        }
      }
    }
  }

  block = Block.from_rows(rows, settings.square) catch e {
    fail match e {
      :no_home => SketchError { message: "the map has no H for home" }
      :second_home(spot) => error_at(row_lines[spot.y], "the map has a second H")
      :unknown_symbol(spot, symbol) =>
        error_at(row_lines[spot.y], "'{symbol}' in column {spot.x + 1} isn't a map symbol")
    }
  }

  Sketch {
    block: Frozen.of(block),
    choices: settings.choices,
    noon: settings.noon,
    pace: settings.pace,
    minutes: settings.minutes,
    avoid: settings.avoid,
    route: settings.route,
  }
}

// A line that names a setting, whatever its value. `index` counts the text's lines from 0.
data SettingLine { index: Size, setting: Setting, value: Str }

// The text needn't make sense as a whole, since she may be halfway through an edit.
fn lines_for(wanted: [Setting], text: Str) -> List<SettingLine> {
  var found = List<SettingLine>()
  for index, line in text.lines() {
    :setting(name, value) = classify(line) else continue
    setting = wanted.first_where(setting => setting.name == name) else continue
    found.push(SettingLine { index, setting, value })
  }

  found
}

pub fn has_setting(text: Str, setting: Setting) -> Bool {
  not lines_for([setting], text).is_empty()
}

// The first date, latitude or start in the text that isn't as it was when `last_read`, or that's
// given twice.
pub fn changed_choice(text: Str, last_read: Choices) -> Setting? {
  var seen = Set<Setting>()
  for line in lines_for([:date, :latitude, :start], text) {
    if seen.has(line.setting) { return line.setting }
    seen.add(line.setting)
    var settings = Settings { choices: last_read }
    if not settings.set(line.setting, line.value) or settings.choices != last_read {
      return line.setting
    }
  }

  none
}

// Whether the text's rows no longer draw the block that was `last_read`.
pub fn has_changed_map(text: Str, last_read: Block) -> Bool {
  rows = text.lines().filter_map(line => if classify(line) is :row(row) { row } else { none })
  block = Block.from_rows(rows, last_read.square_meters) catch _ { return true }
  block != last_read
}

// Whether the text has a route other than the one `last_read`, or has two. A bare "route:" is none.
pub fn has_changed_route(text: Str, last_read: [Move]) -> Bool {
  match lines_for([:route], text).map(line => line.value) {
    [] | [""] => false
    [letters] => parse_route(letters) != last_read
    else => true
  }
}

// Returns the file's text with a walk saved in it: its moves, and whichever choices are given.
// Every other line is kept exactly.
pub fn with_walk(text: Str, moves: [Move], choices: Choices) -> Text {
  var saved = copy text
  if choices.date is some(date) { saved = with_setting(saved, :date, "{date}") }
  if choices.latitude is some(latitude) {
    saved = with_setting(saved, :latitude, latitude.text().without_trailing_zeros())
  }

  if choices.start is some(start) { saved = with_setting(saved, :start, daytime.format(start)) }

  var route = ""
  for move in moves { route.push_char(move.letter) }
  with_setting(saved, :route, route)
}

fn with_setting(text: Str, setting: Setting, value: Str) -> Text {
  if lines_for([setting], text).first() is some(found) {
    // Splitting at LF alone leaves any CR on its line, so her line endings are kept.
    var lines = text.split('\n').map(line => copy line)
    lines[found.index] = with_value(lines[found.index], value)
    return lines.join("\n")
  }

  newline = if text.contains("\r\n") { "\r\n" } else { "\n" }
  "{text}{if text.ends_with("\n") { "" } else { newline }}{setting.name}: {value}{newline}"
}

// Changes the value on a setting's line, and keeps the comment after it.
fn with_value(line: Str, value: Str) -> Text {
  (name, some(rest)) = line.cut(':') else panic("a setting has a colon")
  after_value = rest[rest.cut(';').0.trim_end().size..]
  "{name}: {value}{after_value}"
}

pub const sample: Str = embed "sample.txt"
