// These tests run the real main on a simulated machine, with a terminal and a disk.
import server/scenarios { HostProcess, read_file, run_command, set_disk_fault, write_file }
import ./model { Action, Model, Script, action_at, actions, is_edit, keys_for }
import ./testing/program { on_a_machine, open, press, quit, screen }
import ./testing/screens { down, left, reassurances, right, shows, shows_wrapped, squeezed, up }
import ./testing/sitting { Sitting, map_file }
import ./testing/sketches { crossing, grove, lane, sidewalk }
import ./walk { Move }
import ./wording

test "the command line's choices come before the map's" with scenarios {
  on_a_machine(() => {
    write_file("block.txt", "date: 2027-03-01\nlatitude: 10\nstart: 8:00\nH.")
    program = open("block.txt --latitude -33.9 --start 6:45")
    press(program, "", "1 Mar 2027 · 33.9°S · start 06:45")
    quit(program)

    dated = open("block.txt --date 2027-12-25")
    press(dated, "", "25 Dec 2027 · 10°N · start 08:00")
    quit(dated)
  })
}

test "--new writes the sample, but never over a file" with scenarios {
  on_a_machine(() => {
    quit(open("--new block.txt"))
    expect read_file("block.txt") == sketch.sample

    write_file("block.txt", "H")
    expect run_command("--new block.txt").exit_code == 1 and read_file("block.txt") == "H"
  })
}

test "a bad map or option is reported before the screen opens" with scenarios {
  on_a_machine(() => {
    write_file("block.txt", "H.\n.?")
    bad_map = run_command("block.txt")
    expect bad_map.exit_code == 1 and bad_map.stderr.contains("line 2: '?' in column 2")
    missing = run_command("other.txt")
    expect missing.exit_code == 1 and missing.stderr.contains("--new would create it")
    for option in ["--latitude 91", "--start 25:00", "--date 2027-02-30", "--minutes 0", "--new"] {
      expect run_command(option).exit_code == 2
    }
  })
}

test "--help calls nothing safe" with scenarios {
  on_a_machine(() => {
    help = run_command("--help").stdout
    expect help.contains("dog walk") and reassurances(help) == []
  })
}

test "with no file, quitting doesn't offer to save the walk" with scenarios {
  on_a_machine(() => {
    program = open("")
    press(program, " q", "This walk isn't saved")
    expect not screen(program).contains("save and quit")
    press(program, "s", "space pause")
    expect program.wait_for_exit(1s) is none
  })
}

test "Ctrl-C isn't a success" with scenarios {
  on_a_machine(() => {
    program = open("")
    program.type_text("\x03")
    expect program.wait_for_exit(1s) == 130
  })
}

test "it says so if there's no terminal" with scenarios {
  on_a_machine(() => {
    result = run_command("")
    expect result.exit_code == 1 and result.stderr.contains("can't use the terminal")
  })
}

test "the terminal is put back after SIGTERM" with scenarios {
  on_a_machine(() => {
    program = open("")
    program.signal(:term)
    expect program.wait_for_exit(1s) is not none
    expect program.terminal_output().contains("\x1b[?1049l")  // This leaves the full screen.
  })
}

test "r takes in minutes that she has changed, even if she has saved since" with scenarios {
  on_a_machine(() => {
    write_file("block.txt", lane + "minutes: 7\n")
    program = open("block.txt")
    press(program, "(", "aim 5 minutes")
    press(program, "(r", "The map has been read again.")
    press(program, "", "aim 5 minutes")

    write_file("block.txt", lane + "minutes: 118\n")
    press(program, "{right}s", "Saved.")
    press(program, "", "aim 5 minutes")
    expect read_file("block.txt") == lane + "minutes: 118\nstart: 15:00\nroute: E\n"
    press(program, "r", "aim 118 minutes")
    press(program, ")", "aim 120 minutes")
    quit(program)
  })
}

// What follows this name on the last row that has it.
fn last_fact(program: HostProcess, name: Str) -> Text {
  rows =
    screen(program).lines().filter_map(row => row.cut_text(name).1.map(rest => copy rest.trim()))
  rows.last() else panic("no row has {name}")
}

test "Enter adds the load and the hottest ground that were shown for the plan" with scenarios {
  on_a_machine(() => {
    program = open("--minutes 10")
    press(program, "l", "home at 15:40")
    press(program, "", " 0 m, 0s")
    (load, hottest) = (last_fact(program, "60 steps"), last_fact(program, "hottest ground"))
    press(program, "\r", "300 m, 10m 00s")
    expect "load {last_fact(program, "heat load")}" == load
    expect last_fact(program, "hottest ground") == hottest
    press(program, "u", " 0 m, 0s")
  })
}

test "960 steps don't fit on the sample, so she's told how short the plan is" with scenarios {
  set_time_limit(120s)
  on_a_machine(() => {
    write_file("block.txt", sketch.sample.replace("pace: 10", "pace: 1"))
    program = open("block.txt --minutes 16")
    press(program, "l", "The longest plan found is 5 minutes")
    press(program, "", "home at 15:40")
  })
}

test "r takes avoid in as the file has it, and a save leaves it alone" with scenarios {
  on_a_machine(() => {
    write_file("block.txt", crossing)
    program = open("block.txt")
    press(program, "w", "suggested")
    for (line, load) in [("avoid: 70\n", "219"), ("", "208")] {
      write_file("block.txt", crossing + line)
      press(program, "r", load)
      expect last_fact(program, "suggested 6 steps") == load
    }

    write_file("block.txt", crossing + "avoid: 70\n")
    press(program, "\rs", "Saved.")
    expect read_file("block.txt") == crossing + "avoid: 70\nstart: 15:00\nroute: NEEEES\n"
    quit(program)
  })
}

type Storage = usual | no_file | full_disk | start_edited

test "asked about an unsaved walk, she only leaves with it in her file, or by q" with scenarios {
  (storage, answer) = (each(Storage.all), each("s", "S", "y", "n", "\r", " ", "o"))
  on_a_machine(() => {
    write_file("block.txt", sidewalk)
    program = open(if storage is :no_file { "" } else { "block.txt" })
    match storage {
      :usual | :no_file => {}
      :full_disk => set_disk_fault(:full, optional: answer != "s")
      :start_edited => write_file("block.txt", sidewalk.replace("15:00", "9:00"))
    }

    press(program, "  q", "q quit anyway")
    program.type_text(answer)
    has_left = program.wait_for_exit(1s) is not none
    expect has_left == (read_file("block.txt")?.contains("route: PP\n") == true)
    if storage is :usual { expect has_left == (answer == "s") }
  })
}

test "r reads her edits, and keeps the walk and the hour that she's trying" with scenarios {
  on_a_machine(() => {
    write_file("block.txt", sidewalk)
    program = open("block.txt")
    press(program, "{right}{right}<<", "2 + 0")

    write_file("block.txt", sidewalk.replace("H..", "HT.").replace("34", "20"))
    press(program, "r", "20°N · start 13:00")
    press(program, "", "1 + 1")

    write_file("block.txt", sidewalk.replace("H..", "H?."))
    press(program, "r", "Couldn't read it: line 4")
    press(program, "", "1 + 1")

    write_file("block.txt", sidewalk.replace("H..", "H.3"))
    press(program, "r", "The new map blocks your walk at move 2")
    program.type_text("q")
    quit(program)
  })
}

const straight = "H.....\n"

// She walks five steps with a pause after the second.
fn open_and_walk() -> HostProcess {
  write_file("block.txt", straight)
  program = open("block.txt")
  press(program, "{right.repeat(2)} {right.repeat(3)}", "25 m, 1m 50s")
  program
}

fn mistype_the_map(program: HostProcess) {
  write_file("block.txt", "H.=...\n")
  press(program, "r", "The new map blocks your walk at move 2")
  press(program, "", " 5 m, 10s")
}

test "each r tries the whole of a walk that r cut short" with scenarios {
  on_a_machine(() => {
    program = open_and_walk()
    at_first = screen(program)
    mistype_the_map(program)

    write_file("block.txt", "H...=.\n")
    press(program, "r", "The new map blocks your walk at move 5")
    press(program, "", "15 m, 1m 30s")

    write_file("block.txt", straight)
    press(program, "r", "The map has been read again.")
    press(program, "", "25 m, 1m 50s")
    press(
      program,
      "",
      at_first.lines().first_where(row => row.contains("heat load")) else panic("no load"),
    )
  })
}

test "a blocked step, a new start or an unreadable map doesn't lose the rest" with scenarios {
  on_a_machine(() => {
    program = open_and_walk()
    mistype_the_map(program)
    press(program, right, "There's a fence in the way.")
    write_file("block.txt", "H.?...\n")
    press(program, ">r", "Couldn't read it")

    write_file("block.txt", straight)
    press(program, "r", "25 m, 1m 50s")
    press(program, "", "start 16:00")
  })
}

test "once she walks on from a walk that was cut short, that's her walk" with scenarios {
  on_a_machine(() => {
    program = open_and_walk()
    mistype_the_map(program)
    press(program, left, "10 m, 20s")

    write_file("block.txt", straight)
    press(program, "rs", "Saved.")
    expect read_file("block.txt") == straight + "start: 15:00\nroute: EW\n"
  })
}

test "a save has only the part of the walk that fits, and doesn't lose the rest" with scenarios {
  on_a_machine(() => {
    program = open_and_walk()
    mistype_the_map(program)
    press(program, "s", "Saved.")
    expect read_file("block.txt") == "H.=...\nstart: 15:00\nroute: E\n"

    write_file("block.txt", straight + "start: 15:00\nroute: E\n")
    press(program, "r", "25 m, 1m 50s")
    press(program, "c", "Your saved route of 1 step,")
    press(program, "cq", "This walk isn't saved.")
  })
}

test "q asks about a walk that's cut off, and doesn't offer to save a part of it" with scenarios {
  spoiled = sidewalk.replace("H..", each("H=.", "H.="))
  on_a_machine(() => {
    write_file("block.txt", sidewalk)
    program = open("block.txt")
    write_file("block.txt", spoiled)
    press(program, "{right}{right}r", "The new map blocks your walk")
    press(program, "q", "This walk isn't saved, and part of it is cut off by the map.")
    press(program, "", " q quit anyway  esc keep walking")
    expect not screen(program).contains("save and quit")
    program.type_text("s")
    expect program.wait_for_exit(1s) is none and read_file("block.txt") == spoiled

    program.type_text("\x1b")
    scenarios.wait(1s)
    write_file("block.txt", sidewalk)
    press(program, "r", "10 m, 20s")
    press(program, "q", "s save and quit")
    quit(program)
  })
}

test "q quits at once if the walk that's cut off is the saved route" with scenarios {
  spoiled = sidewalk.replace("H..", each("H=.", "H.=")) + "route: EE\n"
  on_a_machine(() => {
    write_file("block.txt", sidewalk)
    program = open("block.txt")
    press(program, "{right}{right}s", "Saved.")
    write_file("block.txt", spoiled)
    press(program, "r", "The new map blocks your walk")
    quit(program)
    expect read_file("block.txt") == spoiled
  })
}

test "q asks if only the part that fits has been saved" with scenarios {
  on_a_machine(() => {
    program = open_and_walk()
    mistype_the_map(program)
    press(program, "s", "Saved.")
    press(program, "q", "part of it is cut off")
    quit(program)
  })
}

test "each piece of news reaches the screen, whatever else there is to tell" with sitting {
  (has_latitude, blocks_route) = (each(true, false), each(true, false))
  (blocks_walk, has_water) = (each(true, false), each(true, false))
  edited = """
    {if has_latitude { "latitude: 34" } else { "" }}
    H{if blocks_route { "3" } else { "." }}
    {if blocks_walk { "3" } else { "." }}.
    .{if has_water { "W" } else { "." }}
    route: E
    """
  var opened = Sitting(edited)
  at_start = opened.press("")
  expect shows_wrapped(at_start, "so this is 40°N.") == not has_latitude
  expect shows_wrapped(at_start, "The saved route is blocked at move 1") == blocks_route

  var she = Sitting("latitude: 34\nH.\n..\n.W\nroute: E")
  io.save(map_file, edited)
  after_r = she.press("{down}wr")
  expect shows_wrapped(after_r, "blocks your walk at move 1, so it stops there.") == blocks_walk
  expect shows_wrapped(after_r, "blocked at move 1 on this map, so it's left out.") == blocks_route
  expect shows_wrapped(after_r, "There's no way to water from here.")
    == (not has_water or (blocks_walk and blocks_route))
}

test "the longest refusal fits the screen, along with a suggestion's warnings" with sitting {
  var she = Sitting(grove + "route: N")
  io.save(map_file, grove.replace("34", "35") + "..\nroute: S")
  shown = she.press("w{up}s")
  expect shows_wrapped(shown, "map, latitude and route have changed. Press r to read it first.")
  expect shows_wrapped(shown, "This way has more heat than the shortest.")
  expect shows(shown, "saved route's load") and shows(shown, "hot steps 0, shortest 1")
}

test "a long file name doesn't push the reason for a failure off the screen" with sitting {
  name = "block".repeat(each(1..=20))
  var she = Sitting(sidewalk)
  io.remove(map_file)
  serve(edit she.app, each(:save, :reload), "./{name}.txt")
  expect shows_wrapped(she.press(""), "no such file or folder")
}

// Each has a space at both ends, so that a match can be held to whole words.
fn padded_rows(text: Str) -> List<Text> { text.lines().map(row => " {squeezed(row)} ") }

// Compares the map's screen and her file after each action, and the screen of hours at the end.
fn check_against_model(script: Str) {
  var model = Model.new(is_unplaced: each(false, true))
  var she = Sitting(model.file_text())
  for action in script.chars {
    model.act(action)
    if is_edit(action) { io.save(map_file, model.file_text()) }
    shown = she.press(keys_for(action))
    rows = padded_rows(shown)
    expect model.map_rows().filter(text => not rows.any(row => row.ends_with(" {text.trim()} ")))
      == []
    expect rows.any(row => row.contains(" suggested ")) == model.shows_a_way()
    expect rows.any(row => row.contains(" Plan home at ")) == model.shows_a_plan()
    expect shows_wrapped(shown, " is {wording.minutes_and_seconds(model.shortfall())} short.")
      == (model.shortfall() > 0)
    expect shows_wrapped(shown, " short.") == (model.shortfall() > 0)
    expect shows_wrapped(shown, "avoid") == model.has_avoid()
    if not model.has_avoid() { expect not shows_wrapped(shown, "hot step") }
    hot_steps = model.hot_steps_ahead()
    expect shows_wrapped(shown, " has {hot_steps.with_noun("hot step", "hot steps")}.")
      == (hot_steps > 0)
    expect (shows_wrapped(shown, "hot step.") or shows_wrapped(shown, "hot steps."))
      == (hot_steps > 0)
    expect shows_wrapped(shown, "more heat than the shortest.") == model.has_more_heat_ahead()
    expect she.app.has_unsaved_walk() == model.asks_before_quitting()
    expect io.read_text(map_file) == model.file_text()
  }

  hours = padded_rows(she.press("c")).join("")
  cells = model.hour_cells() else [model.why_no_hours()]
  expect cells.filter(text => not hours.contains(" {text} ")) == []
}

test "whatever she does, the numbers on the screen are the model's" (script: Script) with sitting {
  check_against_model(each("", "WNEE sh", "Esl") + script.map(at => actions[at..at + 1]).join(""))
}

test "only a change to its moves ends the retrying of a walk that was cut short" with sitting {
  // On the second street these stop at once, or after a step, which may be the saved route.
  walked = each("E E1r", "NsSEE1r", "SsEN 1rw")
  at = each(0..actions.size)
  check_against_model("{walked}{actions[at..at + 1]}11r")
}

type Slip { row: Third, column: Third, keys: Keys }
type Third = Int where 0 <= it < 3
type Keys = List<Action> where it.size <= 3
type Slips = List<Slip> where it.size <= 4

test "after any slips in the map, and keys that leave the moves alone, she has her whole walk" (
  moves: List<Move>,
  slips: Slips,
) with sitting {
  yard = "...\n.H.\n..W\n"
  var she = Sitting(yard)
  for move in moves { she.app.go(move) }
  whole = she.app.now.walk.moves()
  for slip in slips {
    at = slip.row * 4 + slip.column
    io.save(map_file, "{yard[..at]}={yard[at + 1..]}")
    _ = she.press("r")
    fitting = she.app.now.walk.moves()
    for key in slip.keys {
      _ = she.press(keys_for(action_at(key)))
      if she.app.now.walk.moves() != fitting { return }
    }
  }

  io.save(map_file, yard)
  _ = she.press("r")
  expect she.app.now.walk.moves() == whole
}

test "in longer sittings, the numbers on the screen are the model's" with sitting {
  check_against_model(
    each(
      "WNpEEES  SWNWu<,]}+WWSpWW>.[\{-NEEs",
      "EE Ws nuWoWuunou,",
      "EEs>]+1rWs2r3r1ro",
      "W>]+s4r5r6rs<<[-rN456sr",
      "NEs2<s<r>}+4s4r",
      "456r]+<r",
      "E4srsE5srsE6srs",
      "EEs1r",
      "EsBsrosBEsBsBs1srs",
      "EEhArAsrAr\rAwrlArAr",
      "lNESW u>]+)(r1r2r3r\rul",
      "0r0rlNr4rEs7srnou\r>u",
      "EEl(((( lulhlwl\x1bl\rl",
      "WNE El1r1r\r1r",
      ")r9r)9r(r0Esr((r00sr0r))",
      "WNE E1r1r1r",
      "EE1rnu>h11r1rNnu11r",
      "Es7srs7s7srs8srs8s8srs",
      "E78r]s+-s8ss78r>s",
      "EEsh1rnwu2rp>1r\r",
      "WSsNwo]<n\x1bWhh h\r",
    )
  )
}
