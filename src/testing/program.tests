// Runs the real main on a simulated machine, with a terminal and a disk.
import extra/tui
import server/scenarios { HostProcess, becomes_true, start_command }
import ../main
import ./screens { caution, reassurances }

// A test that calls this has to say `with scenarios`.
pub fn on_a_machine(scene: fn()) { scenarios.run(main.main, autostart: false, scene) }

pub fn screen(program: HostProcess) -> Text {
  var pane = tui.Pane.new(80, 24, 0)
  _ = pane.push(program.terminal_output().bytes)
  pane.frame(0).text()
}

// Types the keys, and waits for the screen to show the text.
pub fn press(program: HostProcess, keys: Str, expected: Str) {
  program.type_text(keys)
  expect becomes_true(1s, () => screen(program).contains(expected))
  expect screen(program).contains(caution) and reassurances(screen(program)) == []
}

pub fn open(arguments: Str) -> HostProcess {
  program = start_command(arguments, has_terminal: true)
  press(program, "", "Shady Dog Walk")
  program
}

pub fn quit(program: HostProcess) {
  program.type_text("q")
  expect program.wait_for_exit(1s) == 0
}

// What follows this name on the last row that has it.
pub fn last_fact(program: HostProcess, name: Str) -> Text {
  rows =
    screen(program).lines().filter_map(row => row.cut_text(name).1.map(rest => copy rest.trim()))
  rows.last() else panic("no row has {name}")
}
