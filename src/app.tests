import ./helpers { app_of, moves_of }

// The dog has walked along the top of this map, and asked the way home.
fn advised() -> App {
  var app = app_of("latitude: 34\nH##.\nTTTT")
  for move in moves_of("EEE") { app.go(move) }
  app.toggle_advice(:home)
  app
}

test "reading the map again finds a way on the new map" {
  var app = advised()
  expect app.advice?.cool.moves() == moves_of("SWWWN")
  app.reload(Sketch.parse("latitude: 34\nH##.\nT=TT"))
  expect app.advice?.cool.moves() == moves_of("WWW")
}

test "a key that can't move the latitude doesn't choose it" {
  var app = app_of("latitude: 90\nH")
  app.shift_latitude(1)
  expect app.choices_to_save("H").latitude is none
  app.shift_latitude(-1)
  expect app.choices_to_save("H").latitude == 89
}

test "she's told that the new map cuts her walk short, even if that leaves her at home" {
  var app = advised()
  app.reload(Sketch.parse("latitude: 34\nH3#.\nTTTT"))
  expect app.advice is none
  expect app.notice == "The new map blocks your walk at move 1, so it stops there. You're home."
}
