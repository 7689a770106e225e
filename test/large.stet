// Runs the built program, PROGRAM, on a town of 500 by 500 squares and a route across all of it.
import io
import ./session { Session }

const side = 500

fn symbol(x: Int, y: Int) -> u8 {
  if x == 0 and y == 0 { return 'H' }
  if x % 10 < 3 or y % 10 < 3 { return '#' }
  if x % 10 is 3 | 9 or y % 10 is 3 | 9 {
    return if (x + y) % 4 == 0 { 'T' } else { '.' }
  }

  "1234569z"[(x / 10 * 7 + y / 10 * 3) % 8]
}

fn town() -> List<u8> {
  route = "ES" + "E".repeat(side - 10) + "S".repeat(side - 10)
  var text = copy "date: 2027-07-15\nlatitude: 34\nstart: 15:00\nroute: {route}\n".bytes
  for y in 0..side {
    for x in 0..side { text.push(symbol(x, y)) }
    text.push('\n')
  }

  text
}

fn main() {
  io.save("block.txt", town())
  var session = Session.start(200, 60)
  session.press("o", "{(2 * side - 18).with_commas()} steps")
  io.save("block.txt", town().replace("H#", "H="))
  session.press("r", "blocks your walk at move 1")
  io.save("block.txt", town())
  session.press("r", "{(2 * side - 18).with_commas()} steps")
  session.press(">", "start 16:00")
  session.press("c", "ranked")
  session.press("cw", "no way to water")
  session.press("h", "Enter walks it")
  session.press("\r", "You're home")
  session.press("s", "Saved.")
  session.quit()
}
