// What the screen shows of a suggestion, with and without avoid, and as she follows it.
import extra/term_ui as ui
import ./sketch
import ./testing/helpers { app_of, moves_of, suggestion_in }
import ./testing/screens { arrows, left, right, shows, shows_wrapped, up }
import ./testing/sketches {
  a_minute_a_step, alley, crossing, grove, highway, in_july, street_with_water,
}
import ./view { render, screen_after }
import ./walk { Move }

test "h shows a cooler way home, and Enter walks it" {
  screen = screen_after(right.repeat(5) + "h", street_with_water)
  expect screen.contains("↑♣←♣←≈←♣←♣←♣") and shows(screen, "less heat than the shortest")
  expect shows(screen, "suggested 9 steps") and shows(screen, "shortest 5 steps")

  home = screen_after(right.repeat(5) + "h\r", street_with_water)
  expect shows(home, "You're home.") and shows(home, "14 steps") and not shows(home, "Way home")
}

test "after Enter walks a suggestion, u takes back only its last step" {
  screen = screen_after(right.repeat(3) + "h\ru", in_july + "H...")
  expect shows(screen, "5 steps 25 m, 50s")
}

test "each arrow points to the way's next square" {
  screen = screen_after("w", "latitude: 34\nH..\n==.\nW=.\n...")
  for row in ["🐕→ ↓", "╪╪╪╪↓", "W≈╪╪↓", "↑ ← ←"] { expect screen.contains(row) }
}

test "three steps from home, she isn't sent back through all of her wandering" {
  wandering = arrows("NWWWEEWEWEWWEWWEWWEEEEWWEEWEW")
  screen = screen_after(wandering + "h", sketch.sample.replace("15:30", "21:10"))
  expect shows(screen, "suggested 3 steps") and shows(screen, "shortest 3 steps")
}

test "the saving is a share of the shortest way's load" {
  screen = screen_after(right.repeat(5) + "h", street_with_water)
  expect shows(screen, "suggested 9 steps 29") and shows(screen, "shortest 5 steps 74")
  expect shows(screen, "This way has 61% less heat than the shortest.")
}

test "the suggestion keeps up with the dog and the clock" {
  out = right.repeat(4)
  change = each(right, " ", "p", "u", ">>>>>>>>>>>>", "}", "+")
  expect screen_after(out + "h" + change, street_with_water)
    == screen_after(out + change + "h", street_with_water)
}

test "a long way's load is shown in full" {
  screen = screen_after("oh", highway(120, 10))
  expect shows(screen, "suggested 120 steps 1,862") and shows(screen, "shortest 120 steps 1,862")
}

test "a load in the millions is shown in full" {
  expect shows(screen_after("oh", highway(700, 3600)), "suggested 700 steps 1,155,306")
  expect shows(screen_after("c", highway(700, 3600)), ">13:00 19 387 1,324,662 █")
}

test "h again or Esc puts the suggestion away" {
  expect screen_after(right + each("hh", "h\x1b"), street_with_water)
    == screen_after(right, street_with_water)
}

test "w shows the way to water, if there is one" {
  expect shows(screen_after("w\r", street_with_water), "water stops 1")
  expect shows(screen_after("w", alley), "There's no way to water from here.")
}

fn suggested_after(keys: Str, map: Str) -> List<Move>? {
  var app = app_of(map), session = ui.Session.new((80, 24))
  session.send_keys(keys, uses_alt: false)
  _ = render(edit session, edit app)
  suggestion_in(app)?.way.moves()
}

test "without avoid, the way has the least load, and nothing is said of hot steps" {
  screen = screen_after("w", crossing)
  expect suggested_after("w", crossing) == moves_of("NEEEES")
  expect shows(screen, "suggested 6 steps 208") and shows(screen, "shortest 4 steps 297")
  expect not screen.contains("hot step") and not screen.contains("avoid")
}

test "with avoid, the way keeps off the asphalt, there and back" {
  map = crossing + "avoid: 70"
  expect suggested_after("w", map) == moves_of("SEEEEN")
  expect shows(screen_after("w", map), "suggested 6 steps 219")
  expect suggested_after("w\rh", map) == moves_of("SWWWWN")
  screen = screen_after(each("w", "w\rh"), map)
  expect shows(screen, "hot steps 0, shortest 3") and not shows(screen, "The way has")
}

test "ground that's shown as exactly her avoid is hot" {
  (avoid, letters, on_shortest) = each((80, "SEEEEN", 3), (81, "NEEEES", 1))
  map = crossing + "avoid: {avoid}"
  expect suggested_after("w", map) == moves_of(letters)
  expect shows(screen_after("w", map), "hot steps 0, shortest {on_shortest}")
}

test "as the ground cools, the way and its hot steps keep up" {
  (keys, letters, load, hot_steps, told) = each(
    ("w", "NEEEES", 208, "2, shortest 4", "The way has 2 hot steps."),
    ("w>", "SEEEEN", 172, "1, shortest 4", "The way has 1 hot step."),
    ("w>>", "SEEEEN", 117, "0, shortest 3", "less heat than the shortest."),
  )
  screen = screen_after(keys, crossing + "avoid: 40")
  expect suggested_after(keys, crossing + "avoid: 40") == moves_of(letters)
  expect shows(screen, "suggested 6 steps {load}") and shows(screen, "hot steps {hot_steps}")
  expect shows(screen, told)
}

test "if a cooler way is passed over for its hot step, she isn't told that there's none" {
  map = in_july + a_minute_a_step + "H......W\n,======,\n,,,#,,,,\n"
  expect shows(screen_after("w", map), "suggested 11 steps")
  screen = screen_after("w", map + "avoid: 70")
  expect shows(screen, "suggested 7 steps") and shows(screen, "as much heat as the shortest.")
}

test "she's told if the way round has too much load to be suggested" {
  screen = screen_after("w", in_july + a_minute_a_step + "avoid: 70\nH#W\n...")
  expect shows(screen, "suggested 2 steps") and shows(screen, "hot steps 1, shortest 1")
  expect shows(screen, "The way has 1 hot step. A way with fewer has more load than the shortest.")
  expect not shows(
    screen_after("w", in_july + a_minute_a_step + "avoid: 70\nH#W"),
    "A way with fewer",
  )
}

test "she's told of the hot steps that are left on a way" {
  road = in_july + a_minute_a_step + "avoid: 70\nH#W"
  screen = screen_after("w", road)
  expect screen.contains("🐕→ W≈") and shows(screen, "avoid 70 and hotter")
  expect shows(screen, "hot steps 1, shortest 1") and shows(screen, "The way has 1 hot step.")

  later = screen_after("w" + right, road)
  expect shows(later, "hot steps 0, shortest 0") and not shows(later, "The way has")
}

test "no news hides the hot steps, and it all fits the screen along with a saved route" {
  map = highway(1200, 3) + "\navoid: 1"
  screen = screen_after("oh" + each("", up, "s", "t", " q", "l"), map)
  expect shows_wrapped(screen, "The way has 1,200 hot steps.") and not screen.contains("hot s…")
  expect shows(screen, "avoid 1 and hotter") and shows(screen, "saved route's load")
  expect shows(screen, "shortest 1,200 steps") and shows(screen, "hot steps 1200, shortest 1200")
}

const corner = in_july + "start: 10:00\navoid: 70\n,=,,,T\n###.#W\n=,=,,3\nH,.#.."

test "following the way round the corner leads to the water, with the load that was shown" {
  way = "ENNENEEES"
  at_first = screen_after("w", corner)
  expect shows(at_first, "suggested 9 steps 48") and shows(at_first, "hot steps 2,")
  for taken in 0..way.size {
    expect suggested_after("w" + arrows(way[..taken]), corner) == moves_of(way[taken..])
  }

  arrived = screen_after("w" + arrows(way), corner)
  expect shows(arrived, "heat load 48") and not shows(arrived, "suggested")
  expect arrived == screen_after("w\r", corner)
}

test "the way through the grove gains no hot step, and she's told that it now has more heat" {
  expect suggested_after("w", grove) == moves_of("NEEESSE")
  at_first = screen_after("w", grove)
  expect shows(at_first, "suggested 7 steps 28") and shows(at_first, "hot steps 0,")
  expect not shows(at_first, "more heat")

  keys = "w" + up + each("", "v", left, ")", "s", "?x", "q")
  expect suggested_after(keys, grove) == moves_of("EEESSE")
  screen = screen_after(keys, grove)
  expect shows(screen, "suggested 6 steps 26") and shows(screen, "shortest 6 steps 24")
  expect shows(screen, "hot steps 0, shortest 1")
  expect shows_wrapped(screen, "This way has more heat than the shortest.")
}

test "she's told in one line that what's left of a way has a hot step and more heat" {
  map = grove.replace(",#..W=", ",#...=\n====#\n====W")
  at_first = screen_after("w", map)
  expect suggested_after("w", map) == moves_of("NEEESSESS")
  expect shows(at_first, "suggested 9 steps 47") and shows(at_first, "hot steps 1,")

  screen = screen_after("w" + up, map)
  expect shows(screen, "suggested 8 steps 45") and shows(screen, "shortest 8 steps 42")
  expect shows(screen, "hot steps 1, shortest 2")
  expect screen.lines()
    .map(row => row.trim())
    .has("The way has 1 hot step. It has more heat than the shortest. Enter walks it.")
}

test "Esc and w suggest afresh" {
  keys = "w{up}\x1bw"
  expect suggested_after(keys, grove) == moves_of("EEEESS")
  screen = screen_after(keys, grove)
  expect shows(screen, "suggested 6 steps 24") and shows(screen, "hot steps 1, shortest 1")
  expect not shows(screen, "more heat")
}
