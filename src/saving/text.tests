// What saving a walk does to a sketch's text.
import time { Date }
import ../daytime { hour }
import ../sketch { Choices, Sketch, sample, with_walk }
import ../sun { Latitude }
import ../testing/helpers { moves_of }
import ../walk { Move }

fn with_short_walk(text: Str) -> Text {
  choices = Choices { date: Date.of(2027, 7, 15), latitude: 34, start: 9 * hour }
  with_walk(text, moves_of("EPW"), choices)
}

test "saving adds its settings to a bare map, in the file's own line endings" {
  expect with_short_walk("H.") == "H.\ndate: 2027-07-15\nlatitude: 34\nstart: 09:00\nroute: EPW\n"
  expect with_short_walk("H.\r\n")
    == "H.\r\ndate: 2027-07-15\r\nlatitude: 34\r\nstart: 09:00\r\nroute: EPW\r\n"
}

test "saving changes only the values of settings that are there" {
  before = "\u{feff}route:\r\n; date: never\r\nH.  \r\n start : 7:00  ; early\r\nlatitude: 1\r\ndate: 2020-01-01"
  after = "\u{feff}route: EPW\r\n; date: never\r\nH.  \r\n start : 09:00  ; early\r\nlatitude: 34\r\ndate: 2027-07-15"
  expect with_short_walk(before) == after
}

test "a comment after any line changes nothing, and outlasts a save" (words: Text) {
  comment = each(";", " ; ", "; route: ") + words.replace("\n", "").replace("\r", "")
  commented = sample.lines().map(line => "{line}{comment}\n").join("")
  expect Sketch.parse(commented) == Sketch.parse(sample)
  expect with_short_walk(commented)
    == with_short_walk(sample).lines().map(line => "{line}{comment}\n").join("")
}

test "saving keeps every other line of any text" (lines: List<Text>) {
  before = lines.join("\n") + "\nH."
  expect other_lines(with_short_walk(before)) == other_lines(before)
}

fn other_lines(text: Str) -> List<Str> {
  saved_names = ["date", "latitude", "start", "route"]
  text.lines().filter(line => not saved_names.has(line.cut(':').0.trim_prefix("\u{feff}").trim()))
}

// Lines that a sketch might have, and what a save makes of each. Some only look like its settings.
const lines_before_and_after: List<(Str, Str)> = [
  ("route: NN ; start: early", "route: EPW ; start: early"),
  ("\tstart:7:00;date: soon", "\tstart: 09:00;date: soon"),
  ("latitude : -1  ", "latitude : 34  "),
  ("date: 2020-01-01", "date: 2027-07-15"),
  ("noon: 13:00 ; route: N", "noon: 13:00 ; route: N"),
  ("pace:  7", "pace:  7"),
  ("square: 3", "square: 3"),
  ("; route: N, café", "; route: N, café"),
  ("date", "date"),
  ("  route  ", "  route  "),
  ("H.T", "H.T"),
  ("", ""),
  ("minutes:07", "minutes:07"),
  ("avoid:070", "avoid:070"),
]

const home_row = 10

type LineNumber = Int where 0 <= it < lines_before_and_after.size

test "in any order of lines, saving changes its four values and adds those that are missing" (
  order: List<LineNumber>,
) {
  var chosen = List<LineNumber>()
  for number in order + [home_row] { chosen.push_unique(number) }
  newline = each("\n", "\r\n")
  before = chosen.map(number => lines_before_and_after[number].0 + newline).join("")
  var after = chosen.map(number => lines_before_and_after[number].1 + newline).join("")
  for (number, line) in [
    (3, "date: 2027-07-15"),
    (2, "latitude: 34"),
    (1, "start: 09:00"),
    (0, "route: EPW"),
  ] {
    if not chosen.has(number) { after.add(line + newline) }
  }

  expect with_short_walk(before) == after
  expect with_short_walk(after) == after
}

type Minute = Int where 0 <= it < 1440

test "a saved walk reads back the same" (
  date: Date,
  latitude: Latitude,
  minutes: Minute,
  moves: List<Move>,
) {
  choices = Choices { date, latitude, start: minutes * 60 }
  read_back = Sketch.parse(with_walk(each(sample, "H"), moves, choices))
  expect read_back.route == moves and read_back.choices == choices
}
