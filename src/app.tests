import ./status
import ./testing/helpers { app_of, moves_of, plan_in, suggestion_in }
import ./testing/sketches { grove }

// The dog has walked along the top of this map, and asked the way home.
fn asked_the_way_home() -> App {
  var app = app_of("latitude: 34\nH##.\nTTTT")
  for move in moves_of("EEE") { app.go(move) }
  app.toggle_suggestion(:home)
  app
}

test "reading the map again finds a way on the new map" {
  var app = asked_the_way_home()
  expect suggestion_in(app)?.way.moves() == moves_of("SWWWN")
  app.reload(Sketch.parse("latitude: 34\nH##.\nT=TT"))
  expect suggestion_in(app)?.way.moves() == moves_of("WWW")
}

test "she's told that the new map cuts her walk short, even if that leaves her at home" {
  var app = asked_the_way_home()
  app.reload(Sketch.parse("latitude: 34\nH3#.\nTTTT"))
  expect suggestion_in(app) is none
  expect status.line(app)
    == "The new map blocks your walk at move 1, so it stops there. You're home."
}

// The dog has taken the first step of a way, to where a fresh one would be EEEESS.
fn in_the_grove() -> App {
  var app = app_of(grove)
  app.toggle_suggestion(:water)
  app.go(:north)
  app
}

test "what changes nothing leaves the rest of a suggestion as it was" {
  var app = in_the_grove()
  app.reload(Sketch.parse(grove))
  app.reload(Sketch.parse(grove + "; a comment\nminutes: 30\nroute: N"))
  app.open_saved()
  app.compare_hours()
  app.try_hour()
  expect suggestion_in(app)?.way.moves() == moves_of("EEESSE")
}

test "reading any change to the map, the sun or avoid suggests afresh" {
  var app = in_the_grove()
  (before, after) = each(
    (",#..W", "##..W"),
    ("avoid: 50", "avoid: 51"),
    ("avoid: 50", ""),
    ("07-15", "07-16"),
    ("34", "35"),
    ("16:00", "16:01"),
    ("\n.T", "\nnoon: 12:01\n.T"),
    ("\n.T", "\npace: 11\n.T"),
  )
  app.reload(Sketch.parse(grove.replace(before, after)))
  expect suggestion_in(app) == way.suggest(app.now.walk, :water, app.now.avoid)
}

// At the pole, + changes nothing.
const polar_lane = "date: 2027-07-15\nlatitude: 90\npace: 60\nminutes: 5\n,,,H###"

// The dog has followed its plan to the lane's end, where a fresh one would send it home.
fn halfway() -> App {
  var app = app_of(polar_lane)
  app.toggle_plan()
  for move in moves_of("WWW") { app.go(move) }
  app
}

test "what changes nothing leaves the rest of a plan as it was" {
  var app = halfway()
  app.go(:west)
  app.shift_minutes(-5)
  app.shift_latitude(1)
  app.reload(Sketch.parse(polar_lane + "\n; a comment\nroute: WWW"))
  app.open_saved()
  app.compare_hours()
  app.try_hour()
  expect plan_in(app)?.moves() == moves_of("EEE")
}

test "reading a new avoid leaves the rest of a plan as it was" {
  var app = halfway()
  app.reload(Sketch.parse(polar_lane + "\navoid: 10"))
  expect app.now.avoid == 10 and plan_in(app)?.moves() == moves_of("EEE")
}

test "reading any change to the map or its settings plans afresh" {
  var app = halfway()
  (before, after) = each(
    ("###", "##."),
    ("60", "61"),
    ("5\n", "6\n"),
    ("90", "89"),
    ("\n,", "\nnoon: 9:00\n,"),
    ("\n,", "\nsquare: 4\n,"),
  )
  app.reload(Sketch.parse(polar_lane.replace(before, after)))
  expect plan_in(app) is none and app.news.has(:time_to_go_home)
}

test "trying the saved route at an hour plans from there, whatever the walk was before" {
  var app = halfway()
  app.reload(Sketch.parse(polar_lane + "\nroute: W"))
  app.compare_hours()
  app.select_hour(1)
  app.try_hour()
  expect plan_in(app)?.moves() == moves_of("WWEEE")
}

test "twenty minutes on the sample are kept while she follows them, and planned afresh on a pause" {
  set_time_limit(120s)
  var app = app_of(sketch.sample)
  app.toggle_plan()
  whole = plan_in(app) else panic("there's no plan")
  expect whole.visits.size == 120 and daytime.format(whole.time()) == "15:50"
  for move in whole.moves()[..3] { app.go(move) }
  expect plan_in(app)?.visits == whole.visits[3..]
  app.pause(1)
  expect plan_in(app)?.visits.size == 111
}
