// Walks, saves and quits in the built program. Whole screens are tested in src/.
import io
import ./session { Session }

fn main() {
  io.save("block.txt", "latitude: 34\nH3\n.T\n#,\n")
  var session = Session.start(80, 24)
  session.press("\x1b[B\x1b[B s", "Saved.")
  session.press("h", "Way home")
  session.quit()
  if not io.read_text("block.txt").ends_with("route: SSP\n") { panic("the route wasn't saved") }
}
