// Runs the built program, PROGRAM, on a town of 500 by 500 squares with a route across all of it
// and with plans.
import io
import ./session { Session }

const side = 500

fn symbol(x: Int, y: Int) -> u8 {
  if x == 0 and y == 0 { return 'H' }
  if x % 10 < 3 or y % 10 < 3 { return '#' }
  if x % 10 is 3 | 9 or y % 10 is 3 | 9 {
    return if (x + y) % 4 == 0 { 'T' } else { '.' }
  }

  "1234569z"[(x / 10 * 7 + y / 10 * 3) % 8]
}

fn town() -> List<u8> {
  route = "ES" + "E".repeat(side - 10) + "S".repeat(side - 10)
  var text = copy "date: 2027-07-15\nlatitude: 34\nstart: 15:00\nroute: {route}\n".bytes
  for y in 0..side {
    for x in 0..side { text.push(symbol(x, y)) }
    text.push('\n')
  }

  text
}

fn plan_within(limit: Duration, edit session: Session, keys: Str, text: Str) {
  start = Clock.monotonic()
  session.press(keys, text)
  if Clock.monotonic() - start > limit { panic("{text} took over {limit}") }
}

// From the middle of the town, the longest plan has nearly all of it within reach.
fn plan_from_the_middle() {
  var central = town().replace("H#", "##")
  central[central.size - (side / 2) * (side + 1) + side / 2] = 'H'
  io.save("block.txt", central)
  var session = Session.start(80, 24)
  plan_within(2s, edit session, "l", "home at 15:20")

  io.save("block.txt", concat([central, "pace: 6\nminutes: 100\n"]))
  session.press("lr", "aim 100 minutes")
  plan_within(10s, edit session, "l", "1,000 steps")
  session.press("\r", "5000 m, 1h 40m")
  session.press("u", " 0 m, 0s")
  session.quit()
}

// Three long loops that cross at eight junctions give about the most walks that are ever all tried.
fn plan_among_eight_junctions() {
  var squares = List.filled(130, List.filled(130, u8('3')))
  for (west, north, east, south) in [(0, 27, 101, 76), (25, 0, 79, 129), (52, 49, 129, 104)] {
    for x in west..=east { (squares[north][x], squares[south][x]) = ('.', '#') }
    for y in north..=south { (squares[y][west], squares[y][east]) = (',', 'T') }
  }

  squares[27][5] = 'H'
  settings = "date: 2027-07-15\nlatitude: 34\npace: 6\nminutes: 100\n"
  io.save("block.txt", concat([settings, squares.join("\n".bytes)]))
  var session = Session.start(80, 24)
  plan_within(10s, edit session, "l", "1,000 steps")
  session.quit()
}

// She turns for home near noon, when the way round has more load than the shortest. That takes the
// most searching.
fn go_home_off_hot_ground() {
  io.save("block.txt", concat([town().replace("start: 15:00", "start: 09:00"), "avoid: 50\n"]))
  var session = Session.start(80, 24)
  session.press("oh", "A way with fewer has more load")
  session.press("\r", "You're home")
  session.press("s", "Saved.")
  session.quit()
}

fn main() {
  plan_from_the_middle()
  plan_among_eight_junctions()
  go_home_off_hot_ground()
  io.save("block.txt", town())
  var session = Session.start(200, 60)
  session.press("o", "{(2 * side - 18).with_commas()} steps")
  io.save("block.txt", town().replace("H#", "H="))
  session.press("r", "blocks your walk at move 1")
  io.save("block.txt", town())
  session.press("r", "{(2 * side - 18).with_commas()} steps")
  session.press(">", "start 16:00")
  session.press("c", "ranked")
  session.press("cw", "no way to water")
  session.press("h", "Enter walks it")
  session.press("\r", "You're home")
  session.press("s", "Saved.")
  session.quit()
}
