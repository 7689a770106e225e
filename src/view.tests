// A Session runs the view with no terminal.
import ./block
import ./testing/screens {
  arrows, down, left, reassurances, right, shows, shows_wrapped, squeezed, up,
}
import ./testing/sketches { a_minute_a_step, crossing, grove, in_july, lane, tower }
import ./testing/helpers { app_of, moves_of, suggestion_in }
import ./sketch
import ./walk
import ./way

fn render(edit session: ui.Session, edit app: App) -> Text {
  session
    .render((edit provider) => with ui.View = edit provider {
      show(edit app, has_file: true, (edit current, _) => current.save(none))
    })
    .text()
}

// Returns the text on the screen after these keys are typed.
fn screen_after(keys: Str, map: Str = sketch.sample, size: (Int, Int) = (80, 24)) -> Text {
  var app = app_of(map), session = ui.Session.new(size)
  session.send_keys(keys, uses_alt: false)
  render(edit session, edit app)
}

test "the screen shows the map, the day and the keys" {
  screen = screen_after("")
  expect screen.contains(" 2 2 2 2 2") and screen.contains("quit")
  expect screen.contains("15 Jul 2027 · 34°N · start 15:30 · sun 55° up in the W")
}

test "the bottom line of keys has l in place of v" {
  screen = screen_after("")
  expect shows(screen, "c compare l plan ? keys q quit") and not shows(screen, "v heat")
}

test "it says so if it has to assume a latitude" {
  expect screen_after("", "H").contains("The map gives no latitude")
  expect screen_after("", "H").contains("15 Jul 2027 · 40°N · start 15:00")
}

test "it still says so if the saved route is blocked too" {
  expect screen_after("", "H\nroute: N").contains("The map gives no latitude")
}

// The shadow of this wall reaches its first squares at 12:19, 12:56, 13:30 and 14:01.
const alley = "date: 2027-03-20\nlatitude: 0\nstart: 14:00\na#####H"

test "the map marks shade, and its other layer shows that the shade is still hot" {
  expect screen_after("", alley).contains("10░░░░░░    🐕")
  expect screen_after("v", alley).contains("   2 3 5 9 9🐕")
  expect screen_after("vv", alley) == screen_after("", alley)
}

test "the arrows walk the dog, and the tally follows" {
  screen = screen_after(left.repeat(4) + " ", alley)

  // The fourth square is in shadow by now, but it was sunny when the dog crossed it.
  expect screen.contains("10░░🐕•░•░• H⌂")
  expect shows(screen, "Underfoot at 14:01:40") and shows(screen, "asphalt in shade heat 3")
  expect shows(screen, "4 steps 20 m, 1m 40s") and shows(screen, "sunny + shaded 2 + 2")
  expect shows(screen, "exposed stretches 1") and shows(screen, "longest stretch 2 steps")
  expect shows(screen, "sun **░░p")
}

test "shadows move while the dog waits" {
  expect screen_after("p", alley).contains("10░░░░░░░░  🐕")
}

test "in steady sun beside a row of towers, the heat underfoot climbs steadily" {
  towers = "{in_july}start: 13:30\npace: 60\n======H\n======#\n=\n=\n=\nz=z=z=z=z=z=z"
  var before = 0
  for pauses, true_heat in [31, 32, 33, 35, 36, 37] {
    screen = squeezed(screen_after(down + " ".repeat(pauses), towers))
    heat =
      screen.cut_text("asphalt in sun heat ").1?.cut(' ').0.to_int() else panic("it's not sunny")
    expect (heat - true_heat).abs() <= 4 and heat >= before
    before = heat
  }
}

test "the map's shadows are those of the second that the dog has reached" {
  start = app_of(alley).now.walk
  is_sunny = List.filled_by(120, seconds => {
    start.world.reading(block.Spot { x: 4, y: 0 }, start.start + seconds).is_sunny
  })

  shaded_from = is_sunny.find(false) else panic("the shadow comes at 14:01")
  expect screen_after(left, alley + "\npace: {shaded_from - 1}").contains("10░░░░░░  🐕")
  expect screen_after(left, alley + "\npace: {shaded_from}").contains("10░░░░░░░░🐕")
}

test "a blocked step says why, until the next key" {
  expect shows(screen_after(left.repeat(6), alley), "There's a building in the way.")
  expect shows(screen_after(up, alley), "Your sketch ends there.")
  expect screen_after(up + "vv", alley) == screen_after("", alley)
}

test "u takes back a move" {
  expect screen_after(left + " uu", alley) == screen_after("", alley)
}

test "Backspace does what u does, and = what + does" {
  (map, out) = (in_july + "H...", right.repeat(2))
  expect shows(screen_after(out + "\x7f", map), "1 step 5 m")
  expect screen_after(out + "\x7f", map) == screen_after(out + "u", map)
  expect shows(screen_after("=", map), "35°N") and screen_after("=", map) == screen_after("+", map)
}

test "a wide map scrolls to keep the dog and the tally in sight" {
  screen = screen_after(right.repeat(70), "H" + ".".repeat(70))
  expect screen.contains("🐕")
    and not screen.contains("H⌂")
    and shows(screen, "70 steps 350 m, 11m 40s")
}

test "a tall map scrolls too" {
  screen = screen_after(down.repeat(40), "H" + "\n.".repeat(40))
  expect screen.contains("🐕") and not screen.contains("H⌂")
}

test "the heat layer shows the ground under a tree" {
  expect screen_after("", "H#T").contains("♣♣") and not screen_after("v", "H#T").contains("♣♣")
}

test "a new start judges the same walk again" {
  steps = left.repeat(4)
  expect shows(screen_after(steps + "<<", alley), "sunny + shaded 4 + 0")
  expect shows(screen_after(steps + ">>", alley), "sunny + shaded 0 + 4")
  expect screen_after(steps + "<,]+", alley) == screen_after("<,]+" + steps, alley)
}

test "keys change the start, the date and the latitude" {
  expect shows(screen_after(".>]}+", alley), "21 Apr 2027 · 1°N · start 15:10")
  expect shows(screen_after(",<[\{-", alley), "19 Feb 2027 · 1°S · start 12:50")
}

test "the start goes round the clock, and the date and latitude stop at their ends" {
  edge = "date: 9999-12-31\nlatitude: 89.5\nstart: 23:55\nH"
  expect shows(screen_after(".++]", edge), "31 Dec 9999 · 90°N · start 00:05")
  expect shows(screen_after("}", edge), "The calendar ends there.")
}

test "a time-lapse runs until the next key" {
  var app = app_of(alley), session = ui.Session.new((80, 24))
  session.send_keys("t")
  for _ in 0..6 {
    _ = render(edit session, edit app)
    session.advance(100ms)
  }

  expect shows(render(edit session, edit app), "start 14:30")
  session.send_keys(" ")
  _ = render(edit session, edit app)
  session.advance(1s)
  expect shows(render(edit session, edit app), "Underfoot at 14:30:00")
}

const street_with_water = "date: 2027-03-20\nlatitude: 0\nstart: 12:00\nH####.\nT====T\nTTWTTT"

test "h shows a cooler way home, and Enter walks it" {
  screen = screen_after(right.repeat(5) + "h", street_with_water)
  expect screen.contains("↑♣←♣←≈←♣←♣←♣") and shows(screen, "less heat than the shortest")
  expect shows(screen, "suggested 9 steps") and shows(screen, "shortest 5 steps")

  home = screen_after(right.repeat(5) + "h\r", street_with_water)
  expect shows(home, "You're home.") and shows(home, "14 steps") and not shows(home, "Way home")
}

test "after Enter walks a suggestion, u takes back only its last step" {
  screen = screen_after(right.repeat(3) + "h\ru", in_july + "H...")
  expect shows(screen, "5 steps 25 m, 50s")
}

test "each arrow points to the way's next square" {
  screen = screen_after("w", "latitude: 34\nH..\n==.\nW=.\n...")
  for row in ["🐕→ ↓", "╪╪╪╪↓", "W≈╪╪↓", "↑ ← ←"] { expect screen.contains(row) }
}

test "three steps from home, she isn't sent back through all of her wandering" {
  wandering = arrows("NWWWEEWEWEWWEWWEWWEEEEWWEEWEW")
  screen = screen_after(wandering + "h", sketch.sample.replace("15:30", "21:10"))
  expect shows(screen, "suggested 3 steps") and shows(screen, "shortest 3 steps")
}

test "the saving is a share of the shortest way's load" {
  screen = screen_after(right.repeat(5) + "h", street_with_water)
  expect shows(screen, "suggested 9 steps 29") and shows(screen, "shortest 5 steps 74")
  expect shows(screen, "This way has 61% less heat than the shortest.")
}

test "the suggestion keeps up with the dog and the clock" {
  out = right.repeat(4)
  change = each(right, " ", "p", "u", ">>>>>>>>>>>>", "}", "+")
  expect screen_after(out + "h" + change, street_with_water)
    == screen_after(out + change + "h", street_with_water)
}

fn highway(steps: Int, pace: Int) -> Text {
  "latitude: 34\nstart: 13:00\npace: {pace}\nroute: {"E".repeat(steps)}\nH{"#".repeat(steps)}"
}

test "a long way's load is shown in full" {
  screen = screen_after("oh", highway(120, 10))
  expect shows(screen, "suggested 120 steps 1,862") and shows(screen, "shortest 120 steps 1,862")
}

test "a load in the millions is shown in full" {
  expect shows(screen_after("oh", highway(700, 3600)), "suggested 700 steps 1,155,306")
  expect shows(screen_after("c", highway(700, 3600)), ">13:00 19 387 1,324,662 █")
}

test "h again or Esc puts the suggestion away" {
  expect screen_after(right + each("hh", "h\x1b"), street_with_water)
    == screen_after(right, street_with_water)
}

test "w shows the way to water, if there is one" {
  expect shows(screen_after("w\r", street_with_water), "water stops 1")
  expect shows(screen_after("w", alley), "There's no way to water from here.")
}

fn lane_for(minutes: Int) -> Text { "{lane}minutes: {minutes}" }

test "l shows a plan beside the map, and it's no part of the tally" {
  screen = screen_after("l", lane_for(5))
  expect shows(screen, "Plan home at 15:06") and shows(screen, "6 steps load 146")
  expect shows(screen, "hottest ground 57 at 15:06") and not shows(screen, "short")
  expect screen.contains("→ ⇐ ⇐ 🐕") and shows(screen, "The next step is west.")
  expect shows(screen, "0 steps 0 m, 0s") and shows(screen, "heat load 0")
  expect shows(screen_after("ls", lane_for(5)), "Walk a route first")
}

test "she's told that a plan is short, whatever other news there is" {
  screen = screen_after("l)))" + each("", up, "c", "v"), lane_for(5))
  expect shows(screen, "6 steps load 146") and shows_wrapped(screen, "is 14 minutes short.")
  expect shows(screen_after(" lq", lane_for(20)), "is 13 minutes short. This walk isn't saved.")
}

test "a square that's left twice has a double arrow, and a new start plans afresh" {
  map = tower + "minutes: 8\nstart: 09:00"
  morning = screen_after("l", map)
  expect morning.contains("⇑ 🐕") and shows(morning, "8 steps load 137")
  afternoon = screen_after("l>>>>>>>", map)
  expect afternoon.contains("🐕⇑") and shows(afternoon, "8 steps load 175")
  expect not shows(screen_after("l>>>>>>>t", map), "Plan")
}

test "Enter walks the plan and puts it away, and u takes all of it back" {
  walked = screen_after(right + " l\r", lane_for(8))
  expect shows(walked, "8 steps 40 m, 9m 00s") and shows(walked, "heat load 361")
  expect walked == screen_after(right + " " + left.repeat(4) + right.repeat(3), lane_for(8))
  expect screen_after(right + " l\ru", lane_for(8)) == screen_after(right + " ", lane_for(8))
  expect screen_after(right + " l\ruu", lane_for(8)) == screen_after(right, lane_for(8))
}

test "steps that follow the plan leave the rest of it, and the last puts it away" {
  // Planned afresh from the lane's end, it would be time to go home.
  expect shows(screen_after("l" + left.repeat(3), lane_for(5)), "Plan home at 15:06")
  steps = left.repeat(3) + right.repeat(3)
  expect screen_after("l" + steps, lane_for(each(5, 20))).replace("aim 20", " aim 5")
    == screen_after(steps, lane_for(5))
  expect shows(screen_after("l" + left.repeat(3), lane_for(20)), "is 14 minutes short.")
}

test "any other change plans afresh" {
  change = each(right, " ", "u", "n", "o", ".", "}", "+", "(", ")", "c" + up + "\r")
  map = lane_for(11) + "\nroute: W"
  expect screen_after(right + "l" + change, map) == screen_after(right + change + "l", map)
}

test "Esc, l and t put a plan away, h and w replace it, and l replaces them" {
  (keys, same) =
    each(("l\x1b", ""), ("ll", ""), ("lt ", ""), ("lh", "h"), ("lw", "w"), ("hl", "l"), ("wl", "l"))
  map = lane_for(8).replace("###", each("###", "###W"))
  expect screen_after(right + keys, map) == screen_after(right + same, map)
}

test "when it's time to go home, she gets what h gives" {
  out = right.repeat(3)
  (told, by_h) = (screen_after(out + "l", lane_for(6)), screen_after(out + "h", lane_for(6)))
  expect shows(told, "suggested 3 steps") and shows(by_h, "No way was found")
  expect squeezed(told).replace("It's time to go home. ", "") == squeezed(by_h)
  expect shows(told, "It's time to go home.") and screen_after("l" + out, lane_for(6)) == told

  home = screen_after(out + "l\rl", lane_for(6))
  expect shows(home, "Your 6 minutes are up. You're home.") and not shows(home, "Plan")
}

test "she's told why there's no plan" {
  expect shows(screen_after("l", "H=."), "There's no walk to take")
  quick = sketch.sample.replace("pace: 10", "pace: 1")
  expect shows(screen_after("l", quick), "The plan would be over 1,000 steps.")
}

test "the longest plan and its warning fit the screen, along with a saved route and news" {
  road = "latitude: 34\npace: 7\nminutes: 116\nroute: E\nH" + "#".repeat(50)
  screen = screen_after("l" + up, road)
  expect shows(screen, "saved route's load") and shows(screen, "Your sketch ends there.")
  expect screen.count("hottest ground") == 2 and not screen.contains("…")
  expect shows_wrapped(screen, "104 minutes 20 seconds short.")
}

fn suggested_after(keys: Str, map: Str) -> List<walk.Move>? {
  var app = app_of(map), session = ui.Session.new((80, 24))
  session.send_keys(keys, uses_alt: false)
  _ = render(edit session, edit app)
  suggestion_in(app)?.way.moves()
}

test "without avoid, the way has the least load, and nothing is said of hot steps" {
  screen = screen_after("w", crossing)
  expect suggested_after("w", crossing) == moves_of("NEEEES")
  expect shows(screen, "suggested 6 steps 208") and shows(screen, "shortest 4 steps 297")
  expect not screen.contains("hot step") and not screen.contains("avoid")
}

test "with avoid, the way keeps off the asphalt, there and back" {
  map = crossing + "avoid: 70"
  expect suggested_after("w", map) == moves_of("SEEEEN")
  expect shows(screen_after("w", map), "suggested 6 steps 219")
  expect suggested_after("w\rh", map) == moves_of("SWWWWN")
  screen = screen_after(each("w", "w\rh"), map)
  expect shows(screen, "hot steps 0, shortest 3") and not shows(screen, "The way has")
}

test "ground that's shown as exactly her avoid is hot" {
  (avoid, letters, on_shortest) = each((80, "SEEEEN", 3), (81, "NEEEES", 1))
  map = crossing + "avoid: {avoid}"
  expect suggested_after("w", map) == moves_of(letters)
  expect shows(screen_after("w", map), "hot steps 0, shortest {on_shortest}")
}

test "as the ground cools, the way and its hot steps keep up" {
  (keys, letters, load, hot_steps, told) = each(
    ("w", "NEEEES", 208, "2, shortest 4", "The way has 2 hot steps."),
    ("w>", "SEEEEN", 172, "1, shortest 4", "The way has 1 hot step."),
    ("w>>", "SEEEEN", 117, "0, shortest 3", "less heat than the shortest."),
  )
  screen = screen_after(keys, crossing + "avoid: 40")
  expect suggested_after(keys, crossing + "avoid: 40") == moves_of(letters)
  expect shows(screen, "suggested 6 steps {load}") and shows(screen, "hot steps {hot_steps}")
  expect shows(screen, told)
}

test "if a cooler way is passed over for its hot step, she isn't told that there's none" {
  map = in_july + a_minute_a_step + "H......W\n,======,\n,,,#,,,,\n"
  expect shows(screen_after("w", map), "suggested 11 steps")
  screen = screen_after("w", map + "avoid: 70")
  expect shows(screen, "suggested 7 steps") and shows(screen, "as much heat as the shortest.")
}

test "she's told if the way round has too much load to be suggested" {
  screen = screen_after("w", in_july + a_minute_a_step + "avoid: 70\nH#W\n...")
  expect shows(screen, "suggested 2 steps") and shows(screen, "hot steps 1, shortest 1")
  expect shows(screen, "The way has 1 hot step. A way with fewer has more load than the shortest.")
  expect not shows(
    screen_after("w", in_july + a_minute_a_step + "avoid: 70\nH#W"),
    "A way with fewer",
  )
}

test "she's told of the hot steps that are left on a way" {
  road = in_july + a_minute_a_step + "avoid: 70\nH#W"
  screen = screen_after("w", road)
  expect screen.contains("🐕→ W≈") and shows(screen, "avoid 70 and hotter")
  expect shows(screen, "hot steps 1, shortest 1") and shows(screen, "The way has 1 hot step.")

  later = screen_after("w" + right, road)
  expect shows(later, "hot steps 0, shortest 0") and not shows(later, "The way has")
}

test "she's told of a plan's hot steps, and of those on the way when it's time to go home" {
  map = lane_for(5) + "\navoid: 50"
  screen = screen_after("l", map)
  expect screen.contains("→ ⇐ ⇐ 🐕") and shows(screen, "6 steps load 146")
  expect shows(screen, "The plan has 1 hot step.")
  expect shows_wrapped(screen_after("l)", map), "is 4 minutes short. The plan has 1 hot step.")
  expect shows(
    screen_after("l)\x1b" + "(" + right.repeat(3) + "l", map),
    "It's time to go home. The way has 3 hot steps.",
  )
  expect not screen_after("l", lane_for(5) + "\navoid: 58").contains("hot step")
}

test "no news hides the hot steps, and it all fits the screen along with a saved route" {
  map = highway(1200, 3) + "\navoid: 1"
  screen = screen_after("oh" + each("", up, "s", "t", " q", "l"), map)
  expect shows_wrapped(screen, "The way has 1,200 hot steps.") and not screen.contains("hot s…")
  expect shows(screen, "avoid 1 and hotter") and shows(screen, "saved route's load")
  expect shows(screen, "shortest 1,200 steps") and shows(screen, "hot steps 1200, shortest 1200")
}

test "a plan's hot steps fit the screen, along with its shortfall, a saved route and news" {
  road = "latitude: 34\npace: 7\nminutes: 116\navoid: 1\nroute: E\nH" + "#".repeat(50)
  screen = screen_after("l" + up, road)
  expect shows(screen, "saved route's load") and shows(screen, "Your sketch ends there.")
  expect screen.count("hottest ground") == 2 and not screen.contains("…")
  expect shows_wrapped(screen, "104 minutes 20 seconds short. The plan has 100 hot steps.")
}

const corner = in_july + "start: 10:00\navoid: 70\n,=,,,T\n###.#W\n=,=,,3\nH,.#.."

test "following the way round the corner leads to the water, with the load that was shown" {
  way = "ENNENEEES"
  at_first = screen_after("w", corner)
  expect shows(at_first, "suggested 9 steps 48") and shows(at_first, "hot steps 2,")
  for taken in 0..way.size {
    expect suggested_after("w" + arrows(way[..taken]), corner) == moves_of(way[taken..])
  }

  arrived = screen_after("w" + arrows(way), corner)
  expect shows(arrived, "heat load 48") and not shows(arrived, "suggested")
  expect arrived == screen_after("w\r", corner)
}

test "the way through the grove gains no hot step, and she's told that it now has more heat" {
  expect suggested_after("w", grove) == moves_of("NEEESSE")
  at_first = screen_after("w", grove)
  expect shows(at_first, "suggested 7 steps 28") and shows(at_first, "hot steps 0,")
  expect not shows(at_first, "more heat")

  keys = "w" + up + each("", "v", left, ")", "s", "?x", "q")
  expect suggested_after(keys, grove) == moves_of("EEESSE")
  screen = screen_after(keys, grove)
  expect shows(screen, "suggested 6 steps 26") and shows(screen, "shortest 6 steps 24")
  expect shows(screen, "hot steps 0, shortest 1")
  expect shows_wrapped(screen, "This way has more heat than the shortest.")
}

test "she's told in one line that what's left of a way has a hot step and more heat" {
  map = grove.replace(",#..W=", ",#...=\n====#\n====W")
  at_first = screen_after("w", map)
  expect suggested_after("w", map) == moves_of("NEEESSESS")
  expect shows(at_first, "suggested 9 steps 47") and shows(at_first, "hot steps 1,")

  screen = screen_after("w" + up, map)
  expect shows(screen, "suggested 8 steps 45") and shows(screen, "shortest 8 steps 42")
  expect shows(screen, "hot steps 1, shortest 2")
  expect screen.lines()
    .map(row => row.trim())
    .has("The way has 1 hot step. It has more heat than the shortest. Enter walks it.")
}

test "Esc and w suggest afresh" {
  keys = "w{up}\x1bw"
  expect suggested_after(keys, grove) == moves_of("EEEESS")
  screen = screen_after(keys, grove)
  expect shows(screen, "suggested 6 steps 24") and shows(screen, "hot steps 1, shortest 1")
  expect not shows(screen, "more heat")
}

const alley_with_route = alley + "\nroute: WWWEEE"

test "c ranks the saved route at every hour" {
  screen = screen_after("c", alley_with_route)
  expect shows(screen, "Your saved route of 6 steps") and shows(screen, "04:00 1 0 0")
  expect shows(screen, "At 14:00: 5 sunny + 1 shaded steps, 2 exposed stretches, the longest 3.")
  expect shows(screen_after("c" + up, alley_with_route), ">13:00 24 6")
  expect shows(
    screen_after(left + "c", alley_with_route),
    "The walk on the map is a different one.",
  )
}

test "a long route's longest stretch is shown in full" {
  avenue = "H" + "############T".repeat(110)
  screen = screen_after("c", "latitude: 34\nstart: 12:00\nroute: {"E".repeat(1430)}\n{avenue}")
  expect shows_wrapped(screen, "110 exposed stretches, the longest 12.")
  expect shows(screen, "11:00 24") and not screen.contains("…")
}

test "the arrows choose an hour, and go round the clock" {
  (keys, chosen) =
    each((down, "15"), (up, "13"), (left, "02"), (right, "02"), (down.repeat(10), "00"))
  screen = screen_after("c" + keys, alley_with_route)
  expect shows(screen, ">{chosen}:00") and shows(screen, "At {chosen}:00:")
}

test "Enter puts the saved route on the map at the chosen hour" {
  expect screen_after("c" + up + up + "\r", alley_with_route)
    == screen_after("<<o", alley_with_route)
  expect screen_after(".c" + up + "\r", alley_with_route) == screen_after(".<o", alley_with_route)
}

test "the saved route's load is for the hour on the screen" {
  expect shows(screen_after("<".repeat(10), alley_with_route), "saved route's load 0")
  expect not shows(screen_after("", alley_with_route), "saved route's load 0")
}

test "there's nothing to compare or open without a saved route that fits the map" {
  expect shows(screen_after(each("c", "o"), alley), "There's no saved route yet.")
  blocked = alley + "\nroute: WWN"
  expect shows(screen_after("", blocked), "The saved route is blocked at move 3")
  expect shows(screen_after(each("c", "o"), blocked), "The saved route is blocked at move 3")
}

test "u brings back a walk that n or o replaced" {
  walked = left + " " + left
  expect screen_after(walked + each("nu", "nnu", "ou"), alley_with_route)
    == screen_after(walked, alley_with_route)
}

test "the sample's route ends at home" {
  expect app_of(sketch.sample).now.saved.walk()?.spot() == app_of(sketch.sample).now.walk.spot()
}

test "s makes the walk the route that's compared" {
  expect shows(screen_after(left + "sc", alley_with_route), "Your saved route of 1 step,")
  expect shows(screen_after("s", alley_with_route), "Walk a route first")
}

test "q asks first if the walk isn't saved" {
  (keys, quits) =
    each(("q", true), (" q", false), (" qq", true), (" qs", true), (" q\x1b", false), (" sq", true))
  var app = app_of(alley), session = ui.Session.new((80, 24))
  session.send_keys(keys)
  _ = render(edit session, edit app)
  expect session.has_quit() == quits
}

test "q on the hours or the help goes back to the map, and neither quits nor asks" {
  map = in_july + "route: E\nH..."
  walked = right.repeat(each(1, 2))
  var app = app_of(map), session = ui.Session.new((80, 24))
  session.send_keys(walked + each("cq", "cc", "?q"))
  expect render(edit session, edit app) == screen_after(walked, map) and not session.has_quit()
}

test "? explains the keys and the numbers, and fits the screen" {
  screen = screen_after("?")
  expect shows(screen, "pause 1 or 10 minutes")
    and shows(screen, "l plan the rest of the walk")
    and shows(screen, "( ) aim for 5 minutes less, more")
    and shows(screen, "q quit")
    and shows(screen, "added up.")
    and not screen.contains("…")
  expect screen_after("?x") == screen_after("")
}

const every_key: List<Str> = [
  up,
  right,
  left,
  down,
  "\r",
  "\x1b",
  " ",
  "p",
  "u",
  "n",
  "h",
  "w",
  "l",
  ",",
  ".",
  "<",
  ">",
  "[",
  "]",
  "\{",
  "}",
  "-",
  "+",
  "(",
  ")",
  "t",
  "v",
  "s",
  "o",
  "c",
  "?",
  "q",
]

test "whatever is pressed, the caution stays and nothing is called safe" (choices: List<u8>) {
  var app = app_of(street_with_water + each("", "\navoid: 40")), session = ui.Session.new((80, 24))
  for choice in choices.first_items(40) {
    session.send_keys(every_key[choice % every_key.size])
    session.advance(100ms)
    screen = render(edit session, edit app)
    expect screen.contains(screens.caution) and reassurances(screen) == []

    // Nothing on the screen was worked out for an earlier walk or an earlier sun.
    if app.ahead is some(:suggestion(suggestion)) {
      fresh = way.suggest(app.now.walk, suggestion.goal, app.now.avoid)
      walked = Walk.along(
        app.now.walk.world,
        app.now.walk.spot(),
        app.now.walk.time(),
        suggestion.way.moves(),
      )
      expect walked == suggestion.way and fresh?.shortest == suggestion.shortest
      expect suggestion.is_fresh == (fresh?.way == suggestion.way)
    }

    if app.ahead is some(:plan(plan)) {
      walked =
        Walk.along(app.now.walk.world, app.now.walk.spot(), app.now.walk.time(), plan.moves())
      expect walked == plan and plan.spot() == app.now.walk.origin
    }

    if app.now.saved is :fits(route) {
      expect route.start == app.now.walk.start and route.world.almanac == app.now.walk.world.almanac
    }
  }
}

test "a screen of any size can be drawn" (columns: u8, rows: u8) {
  _ = screen_after(each("oh", "owv", "c", "?", "(((l"), size: (Int(columns), Int(rows)))
}

test "a narrow screen still has all of the caution" {
  expect screen_after("", size: (50, 16)).contains("feel it first.")
}
