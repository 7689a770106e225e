import ./testing/helpers { moves_of }

fn problem(text: Str) -> Text {
  _ = Sketch.parse(text) catch e { return e.message }
  "none"
}

test "settings, comments and rows can come in any order" {
  sketch = Sketch.parse("""
    ; My street: the quiet end
    date: 2027-01-08
    latitude: -33.8688 ; Sydney

    H..
    start: 7:05
      2
    noon: 13:00
    square: 3
    pace: 4
    route: EEPWW
    """)
  expect sketch.choices == Choices { date: Date.of(2027, 1, 8), latitude: -33.87, start: 25_500 }
  expect sketch.noon == 13 * hour and sketch.pace == 4 and sketch.block.square_meters == 3
  expect sketch.route == moves_of("EEPWW")
  expect sketch.block.rows == 2 and sketch.block.at(block.Spot { x: 2, y: 1 }) == :building(2)
}

test "a bare map is enough, even as Notepad saves it" {
  sketch = Sketch.parse("\u{feff}H.\r\n..  \r\n")
  expect sketch.choices == Choices {} and sketch.route.is_empty()
  expect sketch.block.columns == 2 and sketch.block.rows == 2
}

test "a comment can follow a row of the map" {
  expect problem("H.. ; my house") == "none"
  expect problem("H.. ; note: the gate sticks") == "none"
}

test "a mistake is reported with its line" {
  expect problem("") == "the map has no H for home"
  expect problem("; two\nH\n\n.H") == "line 4: the map has a second H"
  expect problem("pace: 5\nH.?") == "line 2: '?' in column 3 isn't a map symbol"
  expect problem("H\nlattitude: 5") == "line 2: there's no setting called \"lattitude\""
  expect problem("H\npace: 5\npace: 6") == "line 3: pace is set twice"
  expect problem("H\ndate: 2027-02-30") == "line 2: date has to be a date such as 2027-07-15"
}

test "a setting without its colon isn't drawn as a row of towers" {
  expect problem("H###\npace 5") == "line 2: pace needs a colon after it"
}

test "a line of words is a row of buildings, unless a semicolon makes it a note" {
  expect Sketch.parse("H.\nmain street").block.at(block.Spot { x: 0, y: 1 }) == :building(22)
  expect Sketch.parse("H.\n; main street") == Sketch.parse("H.")
}

test "a line of spaces is skipped, and a row of fences keeps its neighbors apart" {
  expect Sketch.parse("H.\n  \n..") == Sketch.parse("H.\n..")
  expect not Sketch.parse("H.\n==\n..").block.is_walkable(block.Spot { x: 0, y: 1 })
}

expect Sketch.parse("H").noon == 12 * hour
expect Sketch.parse("H").minutes is none
expect [5, 120].all(minutes => Sketch.parse("H\nminutes: {minutes}").minutes == minutes)
expect Sketch.parse("H").avoid is none
expect [1, 100].all(avoid => Sketch.parse("H\navoid: {avoid}").avoid == avoid)
expect problem("H\navoid: 0") == "line 2: avoid has to be a whole number from 1 to 100"

table good_value(setting: Setting) -> Str {
  :date           => "2027-11-15"
  :latitude       => "51.5"
  :start or :noon => "9:15"
  :square         => "3"
  :pace           => "4"
  :minutes        => "30"
  :avoid          => "70"
  :route          => "E"
}

type Separator = List<Mark> where it.size <= 3
type Mark = Int where 0 <= it < separators.size

const separators = " :=;.,_\t"

test "however a setting is punctuated, it's never part of the map" (between: Separator) {
  (setting, indent) = (each(Setting.all), each("", "  "))
  separator = between.map(at => separators[at..at + 1]).join("")
  text = "H.\n{indent}{setting.name}{separator}{good_value(setting)}"
  if problem(text).starts_with("line 2: ") { return }
  expect Sketch.parse(text).block.rows == 1
}

test "a value that's out of range is refused" {
  line = each(
    "latitude: 90.01",
    "latitude: nan",
    "latitude: 40N",
    "start: 24:00",
    "noon: 12",
    "square: 0",
    "square: 1001",
    "pace: 0",
    "pace: 3601",
    "pace:",
    "minutes: 4",
    "minutes: 121",
    "minutes: 7.5",
    "avoid: 0",
    "avoid: 101",
    "avoid: 70.5",
    "avoid:",
    "route: NX",
  )
  expect problem("H\n{line}").contains("has to be")
}

test "no text makes it panic" (text: Text) { _ = problem("H\n{text}") }

expect problem(sample) == "none"
