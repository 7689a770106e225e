// A Session runs the view with no terminal and no file.
import ./block
import ./sketch
import ./testing/helpers { app_of }
import ./testing/screens { down, left, reassurances, right, shows, shows_wrapped, squeezed, up }
import ./testing/sketches { alley, in_july, street_with_water }
import ./way

pub fn render(edit session: ui.Session, edit app: App) -> Text {
  session
    .render((edit provider) => with ui.View = edit provider {
      show(edit app, has_file: true, (edit current, _) => current.save(none))
    })
    .text()
}

// Returns the text on the screen after these keys are typed.
pub fn screen_after(keys: Str, map: Str = sketch.sample, size: (Int, Int) = (80, 24)) -> Text {
  var app = app_of(map), session = ui.Session.new(size)
  session.send_keys(keys, uses_alt: false)
  render(edit session, edit app)
}

test "the screen shows the map, the day and the keys" {
  screen = screen_after("")
  expect screen.contains(" 2 2 2 2 2") and screen.contains("quit")
  expect screen.contains("15 Jul 2027 · 34°N · start 15:30 · sun 55° up in the W")
}

test "the bottom line of keys has l in place of v" {
  screen = screen_after("")
  expect shows(screen, "c compare l plan ? keys q quit") and not shows(screen, "v heat")
}

test "it says so if it has to assume a latitude" {
  expect screen_after("", "H").contains("The map gives no latitude")
  expect screen_after("", "H").contains("15 Jul 2027 · 40°N · start 15:00")
}

test "it still says so if the saved route is blocked too" {
  expect screen_after("", "H\nroute: N").contains("The map gives no latitude")
}

test "the map marks shade, and its other layer shows that the shade is still hot" {
  expect screen_after("", alley).contains("10░░░░░░    🐕")
  expect screen_after("v", alley).contains("   2 3 5 9 9🐕")
  expect screen_after("vv", alley) == screen_after("", alley)
}

test "the arrows walk the dog, and the tally follows" {
  screen = screen_after(left.repeat(4) + " ", alley)

  // The fourth square is in shadow by now, but it was sunny when the dog crossed it.
  expect screen.contains("10░░🐕•░•░• H⌂")
  expect shows(screen, "Underfoot at 14:01:40") and shows(screen, "asphalt in shade heat 3")
  expect shows(screen, "4 steps 20 m, 1m 40s") and shows(screen, "sunny + shaded 2 + 2")
  expect shows(screen, "exposed stretches 1") and shows(screen, "longest stretch 2 steps")
  expect shows(screen, "sun **░░p")
}

test "shadows move while the dog waits" {
  expect screen_after("p", alley).contains("10░░░░░░░░  🐕")
}

test "in steady sun beside a row of towers, the heat underfoot climbs steadily" {
  towers = "{in_july}start: 13:30\npace: 60\n======H\n======#\n=\n=\n=\nz=z=z=z=z=z=z"
  var before = 0
  for pauses, true_heat in [31, 32, 33, 35, 36, 37] {
    screen = squeezed(screen_after(down + " ".repeat(pauses), towers))
    heat =
      screen.cut_text("asphalt in sun heat ").1?.cut(' ').0.to_int() else panic("it's not sunny")
    expect (heat - true_heat).abs() <= 4 and heat >= before
    before = heat
  }
}

test "the map's shadows are those of the second that the dog has reached" {
  start = app_of(alley).now.walk
  is_sunny = List.filled_by(120, seconds => {
    start.world.reading(block.Spot { x: 4, y: 0 }, start.start + seconds).is_sunny
  })

  shaded_from = is_sunny.find(false) else panic("the shadow comes at 14:01")
  expect screen_after(left, alley + "\npace: {shaded_from - 1}").contains("10░░░░░░  🐕")
  expect screen_after(left, alley + "\npace: {shaded_from}").contains("10░░░░░░░░🐕")
}

test "a blocked step says why, until the next key" {
  expect shows(screen_after(left.repeat(6), alley), "There's a building in the way.")
  expect shows(screen_after(up, alley), "Your sketch ends there.")
  expect screen_after(up + "vv", alley) == screen_after("", alley)
}

test "u takes back a move" {
  expect screen_after(left + " uu", alley) == screen_after("", alley)
}

test "Backspace does what u does, and = what + does" {
  (map, out) = (in_july + "H...", right.repeat(2))
  expect shows(screen_after(out + "\x7f", map), "1 step 5 m")
  expect screen_after(out + "\x7f", map) == screen_after(out + "u", map)
  expect shows(screen_after("=", map), "35°N") and screen_after("=", map) == screen_after("+", map)
}

test "a wide map scrolls to keep the dog and the tally in sight" {
  screen = screen_after(right.repeat(70), "H" + ".".repeat(70))
  expect screen.contains("🐕")
    and not screen.contains("H⌂")
    and shows(screen, "70 steps 350 m, 11m 40s")
}

test "a tall map scrolls too" {
  screen = screen_after(down.repeat(40), "H" + "\n.".repeat(40))
  expect screen.contains("🐕") and not screen.contains("H⌂")
}

test "the heat layer shows the ground under a tree" {
  expect screen_after("", "H#T").contains("♣♣") and not screen_after("v", "H#T").contains("♣♣")
}

test "a new start judges the same walk again" {
  steps = left.repeat(4)
  expect shows(screen_after(steps + "<<", alley), "sunny + shaded 4 + 0")
  expect shows(screen_after(steps + ">>", alley), "sunny + shaded 0 + 4")
  expect screen_after(steps + "<,]+", alley) == screen_after("<,]+" + steps, alley)
}

test "keys change the start, the date and the latitude" {
  expect shows(screen_after(".>]}+", alley), "21 Apr 2027 · 1°N · start 15:10")
  expect shows(screen_after(",<[\{-", alley), "19 Feb 2027 · 1°S · start 12:50")
}

test "the start goes round the clock, and the date and latitude stop at their ends" {
  edge = "date: 9999-12-31\nlatitude: 89.5\nstart: 23:55\nH"
  expect shows(screen_after(".++]", edge), "31 Dec 9999 · 90°N · start 00:05")
  expect shows(screen_after("}", edge), "The calendar ends there.")
}

test "a time-lapse runs until the next key" {
  var app = app_of(alley), session = ui.Session.new((80, 24))
  session.send_keys("t")
  for _ in 0..6 {
    _ = render(edit session, edit app)
    session.advance(100ms)
  }

  expect shows(render(edit session, edit app), "start 14:30")
  session.send_keys(" ")
  _ = render(edit session, edit app)
  session.advance(1s)
  expect shows(render(edit session, edit app), "Underfoot at 14:30:00")
}

const alley_with_route = alley + "\nroute: WWWEEE"

test "c ranks the saved route at every hour" {
  screen = screen_after("c", alley_with_route)
  expect shows(screen, "Your saved route of 6 steps") and shows(screen, "04:00 1 0 0")
  expect shows(screen, "At 14:00: 5 sunny + 1 shaded steps, 2 exposed stretches, the longest 3.")
  expect shows(screen_after("c" + up, alley_with_route), ">13:00 24 6")
  expect shows(
    screen_after(left + "c", alley_with_route),
    "The walk on the map is a different one.",
  )
}

test "a long route's longest stretch is shown in full" {
  avenue = "H" + "############T".repeat(110)
  screen = screen_after("c", "latitude: 34\nstart: 12:00\nroute: {"E".repeat(1430)}\n{avenue}")
  expect shows_wrapped(screen, "110 exposed stretches, the longest 12.")
  expect shows(screen, "11:00 24") and not screen.contains("…")
}

test "the arrows choose an hour, and go round the clock" {
  (keys, chosen) =
    each((down, "15"), (up, "13"), (left, "02"), (right, "02"), (down.repeat(10), "00"))
  screen = screen_after("c" + keys, alley_with_route)
  expect shows(screen, ">{chosen}:00") and shows(screen, "At {chosen}:00:")
}

test "Enter puts the saved route on the map at the chosen hour" {
  expect screen_after("c" + up + up + "\r", alley_with_route)
    == screen_after("<<o", alley_with_route)
  expect screen_after(".c" + up + "\r", alley_with_route) == screen_after(".<o", alley_with_route)
}

test "the saved route's load is for the hour on the screen" {
  expect shows(screen_after("<".repeat(10), alley_with_route), "saved route's load 0")
  expect not shows(screen_after("", alley_with_route), "saved route's load 0")
}

test "there's nothing to compare or open without a saved route that fits the map" {
  expect shows(screen_after(each("c", "o"), alley), "There's no saved route yet.")
  blocked = alley + "\nroute: WWN"
  expect shows(screen_after("", blocked), "The saved route is blocked at move 3")
  expect shows(screen_after(each("c", "o"), blocked), "The saved route is blocked at move 3")
}

test "u brings back a walk that n or o replaced" {
  walked = left + " " + left
  expect screen_after(walked + each("nu", "nnu", "ou"), alley_with_route)
    == screen_after(walked, alley_with_route)
}

test "the sample's route ends at home" {
  expect app_of(sketch.sample).now.saved.walk()?.spot() == app_of(sketch.sample).now.walk.spot()
}

test "s makes the walk the route that's compared" {
  expect shows(screen_after(left + "sc", alley_with_route), "Your saved route of 1 step,")
  expect shows(screen_after("s", alley_with_route), "Walk a route first")
}

test "? explains the keys and the numbers, and fits the screen" {
  screen = screen_after("?")
  expect shows(screen, "pause 1 or 10 minutes")
    and shows(screen, "l plan the rest of the walk")
    and shows(screen, "( ) aim for 5 minutes less, more")
    and shows(screen, "q quit")
    and shows(screen, "added up.")
    and not screen.contains("…")
  expect screen_after("?x") == screen_after("")
}

const every_key: List<Str> = [
  up,
  right,
  left,
  down,
  "\r",
  "\x1b",
  " ",
  "p",
  "u",
  "n",
  "h",
  "w",
  "l",
  ",",
  ".",
  "<",
  ">",
  "[",
  "]",
  "\{",
  "}",
  "-",
  "+",
  "(",
  ")",
  "t",
  "v",
  "s",
  "o",
  "c",
  "?",
  "q",
]

test "whatever is pressed, the caution stays and nothing is called safe" (choices: List<u8>) {
  var app = app_of(street_with_water + each("", "\navoid: 40")), session = ui.Session.new((80, 24))
  for choice in choices.first_items(40) {
    session.send_keys(every_key[choice % every_key.size])
    session.advance(100ms)
    screen = render(edit session, edit app)
    expect screen.contains(screens.caution) and reassurances(screen) == []

    // Nothing on the screen was worked out for an earlier walk or an earlier sun.
    if app.ahead is some(:suggestion(suggestion)) {
      fresh = way.suggest(app.now.walk, suggestion.goal, app.now.avoid)
      walked = Walk.along(
        app.now.walk.world,
        app.now.walk.spot(),
        app.now.walk.time(),
        suggestion.way.moves(),
      )
      expect walked == suggestion.way and fresh?.shortest == suggestion.shortest
      expect suggestion.is_fresh == (fresh?.way == suggestion.way)
    }

    if app.ahead is some(:plan(plan)) {
      walked =
        Walk.along(app.now.walk.world, app.now.walk.spot(), app.now.walk.time(), plan.moves())
      expect walked == plan and plan.spot() == app.now.walk.origin
    }

    if app.now.saved is :fits(route) {
      expect route.start == app.now.walk.start and route.world.almanac == app.now.walk.world.almanac
    }
  }
}

test "a screen of any size can be drawn" (columns: u8, rows: u8) {
  _ = screen_after(each("oh", "owv", "c", "?", "(((l"), size: (Int(columns), Int(rows)))
}

test "a narrow screen still has all of the caution" {
  expect screen_after("", size: (50, 16)).contains("feel it first.")
}
