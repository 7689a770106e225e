// A Session runs the view with no terminal.
import ./helpers { app_of }
import ./sketch

fn render(edit session: ui.Session, edit app: App) -> Text {
  session.render((edit provider) => with ui.View = edit provider { show(edit app) }).text()
}

// Returns the text on the screen after these keys are typed.
fn screen_after(keys: Str, map: Str = sketch.sample, size: (Int, Int) = (80, 24)) -> Text {
  var app = app_of(map), session = ui.Session.new(size)
  session.send_keys(keys, uses_alt: false)
  render(edit session, edit app)
}

test "the screen shows the map, the day and the keys" {
  screen = screen_after("")
  expect screen.contains(" 2 2 2 2 2") and screen.contains("quit")
  expect screen.contains("15 Jul 2027 · 34°N · start 15:30 · sun 55° up in the W")
}

test "it says so if it has to assume a latitude" {
  expect screen_after("", "H").contains("The map gives no latitude")
}

// The shadow of this wall reaches its first three squares at 12:19, 12:56 and 13:30.
const alley = "date: 2027-03-20\nlatitude: 0\nstart: 14:00\na#####H"

test "the map marks shade, and its other layer shows that the shade is still hot" {
  expect screen_after("", alley).contains("10░░░░░░    H⌂")
  expect screen_after("v", alley).contains("   2 3 5 9 9H⌂")
  expect screen_after("vv", alley) == screen_after("", alley)
}
