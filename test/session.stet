// Runs the built program, PROGRAM, on block.txt and a terminal of its own.
import exec
import settings
import tasks
import extra/tui { Dimension, Pane }

const patience = 60s

// `screen` is a terminal emulator that the program's output is played on.
pub type Session { child: exec.Child, screen: Pane }

pub fn Session.start(columns: Dimension, rows: Dimension) -> Session {
  program = settings.program("PROGRAM") else panic("PROGRAM isn't set")
  options = exec.Start {
    input: :terminal,
    output: :terminal,
    rows,
    columns,
    input_permit: exec.any_input(),
  }

  :started(child) = exec.start("{program} block.txt", options) else panic("it didn't start")
  var session = Session { child, screen: Pane.new(columns, rows, 0) }
  session.press("", "Shady Dog Walk")
  session
}

// Types the keys, and waits for the screen to show the text.
pub fn Session.press(edit self, keys: Str, text: Str) {
  terminal = Exec.stream(@child, :input) else panic("it has no terminal")
  terminal.add(keys.bytes)
  while not @screen.frame(0).text().contains(text) {
    output = tasks.limit_waits(patience, () => terminal.next()) catch _ { none }
    _ = @screen.push(output else panic("it didn't show {text}, but {@screen.frame(0).text()}"))
  }
}

pub fn Session.quit(edit self) {
  terminal = Exec.stream(@child, :input) else panic("it has no terminal")
  terminal.add("q".bytes)

  // Read to the end, since it can't end while the terminal's buffer is full.
  while tasks.limit_waits(patience, () => terminal.next()) is not none {}
  if not exec.wait_for_end(@child) is :exited(0) { panic("it didn't end cleanly") }
}
