// These tests run the real main on a simulated machine, with a terminal and a disk.
import server/scenarios {
  HostProcess, becomes_true, read_file, run_command, set_disk_fault, start_command, write_file,
}
import ./testing/screens { down, left, reassurances, right, shows, shows_wrapped, squeezed, up }
import ./testing/sketches { bare, crossing, grove, lane, sidewalk }
import ./testing/program { on_a_machine, open, press, quit, screen }
import ./testing/sitting { Sitting, map_file }
import ./wording
import ./model { Action, Model, Script, action_at, actions, is_edit, keys_for }
import ./status
import ./walk { Move }

test "the command line's choices come before the map's" with scenarios {
  on_a_machine(() => {
    write_file("block.txt", "date: 2027-03-01\nlatitude: 10\nstart: 8:00\nH.")
    program = open("block.txt --latitude -33.9 --start 6:45")
    press(program, "", "1 Mar 2027 · 33.9°S · start 06:45")
    quit(program)

    dated = open("block.txt --date 2027-12-25")
    press(dated, "", "25 Dec 2027 · 10°N · start 08:00")
    quit(dated)
  })
}

test "--new writes the sample, but never over a file" with scenarios {
  on_a_machine(() => {
    quit(open("--new block.txt"))
    expect read_file("block.txt") == sketch.sample

    write_file("block.txt", "H")
    expect run_command("--new block.txt").exit_code == 1 and read_file("block.txt") == "H"
  })
}

test "a bad map or option is reported before the screen opens" with scenarios {
  on_a_machine(() => {
    write_file("block.txt", "H.\n.?")
    bad_map = run_command("block.txt")
    expect bad_map.exit_code == 1 and bad_map.stderr.contains("line 2: '?' in column 2")
    missing = run_command("other.txt")
    expect missing.exit_code == 1 and missing.stderr.contains("--new would create it")
    for option in ["--latitude 91", "--start 25:00", "--date 2027-02-30", "--minutes 0", "--new"] {
      expect run_command(option).exit_code == 2
    }
  })
}

test "--help calls nothing safe" with scenarios {
  on_a_machine(() => {
    help = run_command("--help").stdout
    expect help.contains("dog walk") and reassurances(help) == []
  })
}

test "with no file, a route is kept until she quits" with scenarios {
  on_a_machine(() => {
    program = open("")
    press(program, " s", "Kept until you quit.")
    press(program, "r", "This is the sample.")
    press(program, "c", "Your saved route of 0 steps")
  })
}

test "with no file, quitting doesn't offer to save the walk" with scenarios {
  on_a_machine(() => {
    program = open("")
    press(program, " q", "This walk isn't saved")
    expect not screen(program).contains("save and quit")
    press(program, "s", "space pause")
    expect program.wait_for_exit(1s) is none
  })
}

test "Ctrl-C isn't a success" with scenarios {
  on_a_machine(() => {
    program = open("")
    program.type_text("\x03")
    expect program.wait_for_exit(1s) == 130
  })
}

test "it says so if there's no terminal" with scenarios {
  on_a_machine(() => {
    result = run_command("")
    expect result.exit_code == 1 and result.stderr.contains("can't use the terminal")
  })
}

test "the terminal is put back after SIGTERM" with scenarios {
  on_a_machine(() => {
    program = open("")
    program.signal(:term)
    expect program.wait_for_exit(1s) is not none
    expect program.terminal_output().contains("\x1b[?1049l")  // This leaves the full screen.
  })
}

test "a saved route is there next time, and her edits in the meantime are kept" with scenarios {
  on_a_machine(() => {
    write_file("block.txt", sidewalk)
    first = open("block.txt")
    write_file("block.txt", sidewalk + "pace: 10 ; with sniffing\n")
    press(first, "{right} {right}>s", "Saved.")
    quit(first)
    expect read_file("block.txt")
      == sidewalk.replace("15:00", "16:00") + "pace: 10 ; with sniffing\nroute: EPE\n"

    second = open("block.txt")
    press(second, "o", "Underfoot at 16:01:20")
    quit(second)
  })
}

test "a save doesn't undo the latitude that she has just typed into the file" with scenarios {
  on_a_machine(() => {
    write_file("block.txt", sidewalk)
    program = open("block.txt")
    hers = sidewalk.replace("34", "51.5")
    write_file("block.txt", hers)
    press(program, "{right}s", "the file's latitude has changed. Press r to read it first.")
    expect read_file("block.txt") == hers

    press(program, "rs", "Saved.")
    expect read_file("block.txt") == hers + "route: E\n"
    quit(program)
  })
}

const new_map = sidewalk.replace("H..", "H=\n..")

test "a save is refused if she has changed the map or typed a route, and says which"
    with scenarios {
  (hers, told) = each(
    (new_map + "route: SEPPW\n", "the file's map and route have changed."),
    (new_map, "the file's map has changed."),
    (sidewalk + "route: SEPPW\n", "the file's route has changed."),
    ("", "the file's map has changed."),
    (
      new_map.replace("34", "35") + "route: S\n",
      "the file's map, latitude and route have changed.",
    ),
  )
  on_a_machine(() => {
    write_file("block.txt", sidewalk)
    program = open("block.txt")
    write_file("block.txt", hers)
    press(program, "{right}{right}s", "Couldn't save: {told} Press r")
    expect read_file("block.txt") == hers
  })
}

test "after a save is refused, r and o open the route that she typed" with scenarios {
  on_a_machine(() => {
    write_file("block.txt", sidewalk)
    program = open("block.txt")
    write_file("block.txt", new_map + "route: SEPPW\n")
    press(program, "{right}{right}s", "Couldn't save")
    press(program, "ro", "15 m, 2m 30s")
    quit(program)
  })
}

test "a new comment or a deleted route doesn't stop a save" with scenarios {
  hers = each(sidewalk, "; my street\n{sidewalk}", sidewalk.replace("H..", "H.. ; route: N"))
  original = each(sidewalk, sidewalk + "route: E\n")
  on_a_machine(() => {
    write_file("block.txt", original)
    program = open("block.txt")
    write_file("block.txt", hers)
    press(program, "{right}{right}s", "Saved.")
    expect read_file("block.txt") == hers + "route: EE\n"
  })
}

test "a save keeps a new noon, square and pace, and doesn't take them in" with scenarios {
  typed = "noon: 13:00\nsquare: 8\npace: 4\n"
  on_a_machine(() => {
    write_file("block.txt", sidewalk + "route: E\n")
    program = open("block.txt")
    press(program, "{right}{right}", "10 m, 20s")
    write_file("block.txt", sidewalk + "route: E\n" + typed)
    press(program, "s", "Saved.")
    press(program, "", "10 m, 20s")
    expect read_file("block.txt") == sidewalk + "route: EE\n" + typed
    press(program, "r", "16 m, 8s")
  })
}

test "a second route line stops a save and a reading, even if it's the same" with scenarios {
  hers = sidewalk + "route: E\nroute: E\n"
  on_a_machine(() => {
    write_file("block.txt", sidewalk + "route: E\n")
    program = open("block.txt")
    press(program, "{right}{right}", "10 m, 20s")
    write_file("block.txt", hers)
    press(program, "s", "Couldn't save: the file's route has changed. Press r to read it first.")
    press(program, "r", "Couldn't read it: line 6: route is set twice")
    press(program, "", "10 m, 20s")
    expect read_file("block.txt") == hers
  })
}

test "a second copy doesn't save over the first one's route until it has read it" with scenarios {
  street = sidewalk.replace("H..", ".H.")
  on_a_machine(() => {
    write_file("block.txt", street)
    (first, second) = (open("block.txt"), open("block.txt"))
    press(first, "{right}s", "Saved.")
    press(second, "{left}s", "the file's route has changed. Press r")
    expect read_file("block.txt") == street + "route: E\n"

    press(second, "rs", "Saved.")
    expect read_file("block.txt") == street + "route: W\n"
    press(second, "{left}", "Your sketch ends there.")
    press(second, "s", "Saved.")
  })
}

test "a sketch with no date or latitude still has none after a save" with scenarios {
  on_a_machine(() => {
    write_file("block.txt", bare)
    first = open("block.txt")
    press(first, "{right}{right}s", "Saved.")
    quit(first)
    expect read_file("block.txt") == bare + "start: 15:00\nroute: EE\n"

    first_day = today()
    scenarios.move_clock(187 * 24h)
    expect today() != first_day
    later = open("block.txt")
    press(later, "", "{wording.date(today())} · 40°N")
    press(later, "", "The map gives no latitude")
    quit(later)
  })
}

test "reading the map chooses nothing, and a date that she adds has to be read" with scenarios {
  on_a_machine(() => {
    write_file("block.txt", bare)
    program = open("block.txt")
    press(program, "{right}rs", "Saved.")
    press(program, right, "2 steps")
    press(program, "s", "Saved.")
    saved = bare + "start: 15:00\nroute: EE\n"
    expect read_file("block.txt") == saved

    write_file("block.txt", saved + "date: 2027-08-01\n")
    press(program, "s", "the file's date has changed")
    press(program, "r", "1 Aug 2027")
    press(program, "s", "Saved.")
    expect read_file("block.txt") == saved + "date: 2027-08-01\n"
    quit(program)
  })
}

test "a save adds a latitude that she chose, but never a date" with scenarios {
  on_a_machine(() => {
    write_file("block.txt", bare)
    by_keys = open("block.txt --date 2027-08-01")
    press(by_keys, "++]{right}s", "Saved.")
    press(by_keys, "r", "The map has been read again.")
    press(by_keys, "", "2 Aug 2027 · 42°N")
    expect read_file("block.txt") == bare + "latitude: 42\nstart: 15:00\nroute: E\n"
    quit(by_keys)

    write_file("block.txt", bare)
    by_option = open("block.txt --latitude 51.5")
    press(by_option, "{right}s", "Saved.")
    expect read_file("block.txt") == bare + "latitude: 51.5\nstart: 15:00\nroute: E\n"
    quit(by_option)
  })
}

test "a key that can't move the latitude doesn't choose it" with sitting {
  var she = Sitting("latitude: 90\nH")
  io.save(map_file, "H\n")
  expect shows(she.press(" +s"), "Saved.") and not io.read_text(map_file).contains("latitude")
  expect shows(she.press("-s"), "Saved.") and io.read_text(map_file).contains("latitude: 89\n")
}

test "a save updates her date line, and doesn't bring it back once she deletes it" with scenarios {
  on_a_machine(() => {
    write_file("block.txt", "date: 2027-07-15 ; summer\n" + bare)
    program = open("block.txt")
    press(program, "]{right}s", "Saved.")
    undated = bare + "start: 15:00\nroute: E\n"
    expect read_file("block.txt") == "date: 2027-07-16 ; summer\n" + undated

    write_file("block.txt", undated)
    press(program, right, "2 steps")
    press(program, "s", "Saved.")
    press(program, "", "16 Jul 2027")
    expect read_file("block.txt") == undated.replace("route: E", "route: EE")
    quit(program)
  })
}

test "--minutes comes before the file's, even after r, and a save doesn't write it" with scenarios {
  typed = each("", "minutes: 45\n")
  on_a_machine(() => {
    write_file("block.txt", sidewalk + typed)
    program = open("block.txt --minutes 10")
    press(program, "r", "The map has been read again.")
    press(program, "", "aim 10 minutes")
    press(program, "){right}s", "Saved.")
    expect read_file("block.txt") == sidewalk + typed + "route: E\n"
    quit(program)
  })
}

test "r takes in minutes that she has changed, even if she has saved since" with scenarios {
  on_a_machine(() => {
    write_file("block.txt", lane + "minutes: 7\n")
    program = open("block.txt")
    press(program, "(", "aim 5 minutes")
    press(program, "(r", "The map has been read again.")
    press(program, "", "aim 5 minutes")

    write_file("block.txt", lane + "minutes: 118\n")
    press(program, "{right}s", "Saved.")
    press(program, "", "aim 5 minutes")
    expect read_file("block.txt") == lane + "minutes: 118\nstart: 15:00\nroute: E\n"
    press(program, "r", "aim 118 minutes")
    press(program, ")", "aim 120 minutes")
    quit(program)
  })
}

// What follows this name on the last row that has it.
fn last_fact(program: HostProcess, name: Str) -> Text {
  rows =
    screen(program).lines().filter_map(row => row.cut_text(name).1.map(rest => copy rest.trim()))
  rows.last() else panic("no row has {name}")
}

test "Enter adds the load and the hottest ground that were shown for the plan" with scenarios {
  on_a_machine(() => {
    program = open("--minutes 10")
    press(program, "l", "home at 15:40")
    press(program, "", " 0 m, 0s")
    (load, hottest) = (last_fact(program, "60 steps"), last_fact(program, "hottest ground"))
    press(program, "\r", "300 m, 10m 00s")
    expect "load {last_fact(program, "heat load")}" == load
    expect last_fact(program, "hottest ground") == hottest
    press(program, "u", " 0 m, 0s")
  })
}

test "a plan is only saved once it's walked" with scenarios {
  on_a_machine(() => {
    write_file("block.txt", lane + "minutes: 8\n")
    program = open("block.txt")
    press(program, "{right} ls", "Saved.")
    press(program, "", "home at 15:09")
    expect read_file("block.txt") == lane + "minutes: 8\nstart: 15:00\nroute: EP\n"
    press(program, "\r", "8 steps")
    press(program, "s", "Saved.")
    expect read_file("block.txt") == lane + "minutes: 8\nstart: 15:00\nroute: EPWWWWEEE\n"
    quit(program)
  })
}

test "960 steps don't fit on the sample, so she's told how short the plan is" with scenarios {
  set_time_limit(120s)
  on_a_machine(() => {
    write_file("block.txt", sketch.sample.replace("pace: 10", "pace: 1"))
    program = open("block.txt --minutes 16")
    press(program, "l", "The longest plan found is 5 minutes")
    press(program, "", "home at 15:40")
  })
}

test "no minutes or avoid line gets a save refused, even a bad one or a second one" with scenarios {
  name = each("minutes", "avoid")
  typed = each("{name}: lots\n", "{name}: 8\n{name}: 9\n")
  on_a_machine(() => {
    write_file("block.txt", sidewalk)
    program = open("block.txt")
    write_file("block.txt", sidewalk + typed)
    press(program, "{right}s", "Saved.")
    expect read_file("block.txt") == sidewalk + typed + "route: E\n"
  })
}

test "r takes avoid in as the file has it, and a save leaves it alone" with scenarios {
  on_a_machine(() => {
    write_file("block.txt", crossing)
    program = open("block.txt")
    press(program, "w", "suggested")
    for (line, load) in [("avoid: 70\n", "219"), ("", "208")] {
      write_file("block.txt", crossing + line)
      press(program, "r", load)
      expect last_fact(program, "suggested 6 steps") == load
    }

    write_file("block.txt", crossing + "avoid: 70\n")
    press(program, "\rs", "Saved.")
    expect read_file("block.txt") == crossing + "avoid: 70\nstart: 15:00\nroute: NEEEES\n"
    quit(program)
  })
}

test "a save that fails says so, leaves the sketch alone and doesn't quit" with scenarios {
  on_a_machine(() => {
    write_file("block.txt", sidewalk)
    program = open("block.txt")
    set_disk_fault(:full)
    press(program, "{right}qs", "Couldn't save")
    expect read_file("block.txt") == sidewalk

    set_disk_fault(:ok)
    press(program, "s", "Saved.")
    quit(program)
  })
}

type Storage = usual | no_file | full_disk | start_edited

test "asked about an unsaved walk, she only leaves with it in her file, or by q" with scenarios {
  (storage, answer) = (each(Storage.all), each("s", "S", "y", "n", "\r", " ", "o"))
  on_a_machine(() => {
    write_file("block.txt", sidewalk)
    program = open(if storage is :no_file { "" } else { "block.txt" })
    match storage {
      :usual | :no_file => {}
      :full_disk => set_disk_fault(:full, optional: answer != "s")
      :start_edited => write_file("block.txt", sidewalk.replace("15:00", "9:00"))
    }

    press(program, "  q", "q quit anyway")
    program.type_text(answer)
    has_left = program.wait_for_exit(1s) is not none
    expect has_left == (read_file("block.txt")?.contains("route: PP\n") == true)
    if storage is :usual { expect has_left == (answer == "s") }
  })
}

test "two copies that save at once leave the sketch with one whole walk" with scenarios {
  on_a_machine(() => {
    write_file("block.txt", sidewalk)
    (older, newer) = (open("block.txt"), open("block.txt"))
    (first, second) = each((older, newer), (newer, older))
    press(first, right, "1 step")
    press(second, " >", "start 16:00")
    older.type_text("s")
    newer.type_text("s")
    expect becomes_true(
      1s,
      () => [first, second].any(program => screen(program).contains("Saved.")),
    )

    // The copy whose turn came last found a route that it hadn't read.
    if screen(first).contains("Saved.") {
      press(second, "", "the file's route has changed")
      expect read_file("block.txt") == sidewalk + "route: E\n"
      press(second, "rs", "Saved.")
      expect read_file("block.txt") == sidewalk.replace("15:00", "16:00") + "route: P\n"
    } else {
      press(first, "", "the file's start and route have changed")
      expect read_file("block.txt") == sidewalk.replace("15:00", "16:00") + "route: P\n"
      press(first, "rs", "Saved.")
      expect read_file("block.txt") == sidewalk.replace("15:00", "16:00") + "route: E\n"
    }

    quit(first)
    quit(second)
  })
}

test "a crash during a save leaves the old sketch or the new one" with scenarios {
  on_a_machine(() => {
    write_file("block.txt", sidewalk)
    program = open("block.txt")
    set_disk_fault(:slow(10ms))
    program.type_text("{right}s")
    scenarios.wait(each(1..=30) * 5ms)
    program.signal(:kill)
    set_disk_fault(:ok)
    saved = read_file("block.txt")
    expect saved == sidewalk or saved == sidewalk + "route: E\n"
  })
}

test "whatever fails in a save, the sketch is whole, and if it said Saved, it's the new one"
    with scenarios {
  on_a_machine(() => {
    write_file("block.txt", sidewalk)
    program = open("block.txt")
    said_saved = simulate(() => {
      program.type_text("{right}s")
      becomes_true(5s, () => screen(program).contains("Saved."))
    })

    scenarios.power_loss()
    saved = read_file("block.txt")
    expect saved == sidewalk + "route: E\n" or (saved == sidewalk and not said_saved)
  })
}

test "a save that fails doesn't get the next one refused" with scenarios {
  on_a_machine(() => {
    write_file("block.txt", bare)
    program = open("block.txt")
    set_disk_fault(:error_after(each(0..16)), optional: true)
    program.type_text("{right}s")
    scenarios.wait(5s)
    set_disk_fault(:ok)
    press(program, ">", "start 16:00")
    press(program, "s", "Saved.")
    expect read_file("block.txt") == bare + "start: 16:00\nroute: E\n"
  })
}

test "a second start line that she has added has to be read first, even if it's the same"
    with scenarios {
  on_a_machine(() => {
    write_file("block.txt", sidewalk)
    program = open("block.txt")
    write_file("block.txt", sidewalk + "start: 15:00\n")
    press(program, "{right}>s", "the file's start has changed")
    expect read_file("block.txt") == sidewalk + "start: 15:00\n"
  })
}

test "a save leaves alone a file that has gone, or that it can't read" with sitting {
  var she = Sitting(sidewalk)
  io.remove(map_file)
  expect shows(she.press("{right}s"), "Couldn't save") and not io.exists(map_file)

  in_latin_1 = concat([sidewalk, "; caf", [0xe9]])
  io.save(map_file, in_latin_1)
  expect shows(she.press("s"), "Couldn't save") and io.read(map_file) == in_latin_1
  expect she.app.has_unsaved_walk()
}

test "r reads her edits, and keeps the walk and the hour that she's trying" with scenarios {
  on_a_machine(() => {
    write_file("block.txt", sidewalk)
    program = open("block.txt")
    press(program, "{right}{right}<<", "2 + 0")

    write_file("block.txt", sidewalk.replace("H..", "HT.").replace("34", "20"))
    press(program, "r", "20°N · start 13:00")
    press(program, "", "1 + 1")

    write_file("block.txt", sidewalk.replace("H..", "H?."))
    press(program, "r", "Couldn't read it: line 4")
    press(program, "", "1 + 1")

    write_file("block.txt", sidewalk.replace("H..", "H.3"))
    press(program, "r", "The new map blocks your walk at move 2")
    program.type_text("q")
    quit(program)
  })
}

const straight = "H.....\n"

// She walks five steps with a pause after the second.
fn open_and_walk() -> HostProcess {
  write_file("block.txt", straight)
  program = open("block.txt")
  press(program, "{right.repeat(2)} {right.repeat(3)}", "25 m, 1m 50s")
  program
}

fn mistype_the_map(program: HostProcess) {
  write_file("block.txt", "H.=...\n")
  press(program, "r", "The new map blocks your walk at move 2")
  press(program, "", " 5 m, 10s")
}

test "each r tries the whole of a walk that r cut short" with scenarios {
  on_a_machine(() => {
    program = open_and_walk()
    at_first = screen(program)
    mistype_the_map(program)

    write_file("block.txt", "H...=.\n")
    press(program, "r", "The new map blocks your walk at move 5")
    press(program, "", "15 m, 1m 30s")

    write_file("block.txt", straight)
    press(program, "r", "The map has been read again.")
    press(program, "", "25 m, 1m 50s")
    press(
      program,
      "",
      at_first.lines().first_where(row => row.contains("heat load")) else panic("no load"),
    )
  })
}

test "a blocked step, a new start or an unreadable map doesn't lose the rest" with scenarios {
  on_a_machine(() => {
    program = open_and_walk()
    mistype_the_map(program)
    press(program, right, "There's a fence in the way.")
    write_file("block.txt", "H.?...\n")
    press(program, ">r", "Couldn't read it")

    write_file("block.txt", straight)
    press(program, "r", "25 m, 1m 50s")
    press(program, "", "start 16:00")
  })
}

test "once she walks on from a walk that was cut short, that's her walk" with scenarios {
  on_a_machine(() => {
    program = open_and_walk()
    mistype_the_map(program)
    press(program, left, "10 m, 20s")

    write_file("block.txt", straight)
    press(program, "rs", "Saved.")
    expect read_file("block.txt") == straight + "start: 15:00\nroute: EW\n"
  })
}

test "a save has only the part of the walk that fits, and doesn't lose the rest" with scenarios {
  on_a_machine(() => {
    program = open_and_walk()
    mistype_the_map(program)
    press(program, "s", "Saved.")
    expect read_file("block.txt") == "H.=...\nstart: 15:00\nroute: E\n"

    write_file("block.txt", straight + "start: 15:00\nroute: E\n")
    press(program, "r", "25 m, 1m 50s")
    press(program, "c", "Your saved route of 1 step,")
    press(program, "cq", "This walk isn't saved.")
  })
}

test "q asks about a walk that's cut off, and doesn't offer to save a part of it" with scenarios {
  spoiled = sidewalk.replace("H..", each("H=.", "H.="))
  on_a_machine(() => {
    write_file("block.txt", sidewalk)
    program = open("block.txt")
    write_file("block.txt", spoiled)
    press(program, "{right}{right}r", "The new map blocks your walk")
    press(program, "q", "This walk isn't saved, and part of it is cut off by the map.")
    press(program, "", " q quit anyway  esc keep walking")
    expect not screen(program).contains("save and quit")
    program.type_text("s")
    expect program.wait_for_exit(1s) is none and read_file("block.txt") == spoiled

    program.type_text("\x1b")
    scenarios.wait(1s)
    write_file("block.txt", sidewalk)
    press(program, "r", "10 m, 20s")
    press(program, "q", "s save and quit")
    quit(program)
  })
}

test "q quits at once if the walk that's cut off is the saved route" with scenarios {
  spoiled = sidewalk.replace("H..", each("H=.", "H.=")) + "route: EE\n"
  on_a_machine(() => {
    write_file("block.txt", sidewalk)
    program = open("block.txt")
    press(program, "{right}{right}s", "Saved.")
    write_file("block.txt", spoiled)
    press(program, "r", "The new map blocks your walk")
    quit(program)
    expect read_file("block.txt") == spoiled
  })
}

test "q asks if only the part that fits has been saved" with scenarios {
  on_a_machine(() => {
    program = open_and_walk()
    mistype_the_map(program)
    press(program, "s", "Saved.")
    press(program, "q", "part of it is cut off")
    quit(program)
  })
}

test "each piece of news reaches the screen, whatever else there is to tell" with sitting {
  (has_latitude, blocks_route) = (each(true, false), each(true, false))
  (blocks_walk, has_water) = (each(true, false), each(true, false))
  edited = """
    {if has_latitude { "latitude: 34" } else { "" }}
    H{if blocks_route { "3" } else { "." }}
    {if blocks_walk { "3" } else { "." }}.
    .{if has_water { "W" } else { "." }}
    route: E
    """
  var opened = Sitting(edited)
  at_start = opened.press("")
  expect shows_wrapped(at_start, "so this is 40°N.") == not has_latitude
  expect shows_wrapped(at_start, "The saved route is blocked at move 1") == blocks_route

  var she = Sitting("latitude: 34\nH.\n..\n.W\nroute: E")
  io.save(map_file, edited)
  after_r = she.press("{down}wr")
  expect shows_wrapped(after_r, "blocks your walk at move 1, so it stops there.") == blocks_walk
  expect shows_wrapped(after_r, "blocked at move 1 on this map, so it's left out.") == blocks_route
  expect shows_wrapped(after_r, "There's no way to water from here.")
    == (not has_water or (blocks_walk and blocks_route))
}

test "the longest refusal fits the screen, along with a suggestion's warnings" with sitting {
  var she = Sitting(grove + "route: N")
  io.save(map_file, grove.replace("34", "35") + "..\nroute: S")
  shown = she.press("w{up}s")
  expect shows_wrapped(shown, "map, latitude and route have changed. Press r to read it first.")
  expect shows_wrapped(shown, "This way has more heat than the shortest.")
  expect shows(shown, "saved route's load") and shows(shown, "hot steps 0, shortest 1")
}

test "a long file name doesn't push the reason for a failure off the screen" with sitting {
  name = "block".repeat(each(1..=20))
  var she = Sitting(sidewalk)
  io.remove(map_file)
  serve(edit she.app, each(:save, :reload), "./{name}.txt")
  expect shows_wrapped(she.press(""), "no such file or folder")
}

// Each has a space at both ends, so that a match can be held to whole words.
fn padded_rows(text: Str) -> List<Text> { text.lines().map(row => " {squeezed(row)} ") }

// Compares the map's screen and her file after each action, and the screen of hours at the end.
fn check_against_model(script: Str) {
  var model = Model.new(is_unplaced: each(false, true))
  var she = Sitting(model.file_text())
  for action in script.chars {
    model.act(action)
    if is_edit(action) { io.save(map_file, model.file_text()) }
    shown = she.press(keys_for(action))
    rows = padded_rows(shown)
    expect model.map_rows().filter(text => not rows.any(row => row.ends_with(" {text.trim()} ")))
      == []
    expect rows.any(row => row.contains(" suggested ")) == model.shows_a_way()
    expect rows.any(row => row.contains(" Plan home at ")) == model.shows_a_plan()
    expect shows_wrapped(shown, " is {wording.minutes_and_seconds(model.shortfall())} short.")
      == (model.shortfall() > 0)
    expect shows_wrapped(shown, " short.") == (model.shortfall() > 0)
    expect shows_wrapped(shown, "avoid") == model.has_avoid()
    if not model.has_avoid() { expect not shows_wrapped(shown, "hot step") }
    hot_steps = model.hot_steps_ahead()
    expect shows_wrapped(shown, " has {hot_steps.with_noun("hot step", "hot steps")}.")
      == (hot_steps > 0)
    expect (shows_wrapped(shown, "hot step.") or shows_wrapped(shown, "hot steps."))
      == (hot_steps > 0)
    expect shows_wrapped(shown, "more heat than the shortest.") == model.has_more_heat_ahead()
    expect she.app.has_unsaved_walk() == model.asks_before_quitting()
    expect io.read_text(map_file) == model.file_text()
  }

  hours = padded_rows(she.press("c")).join("")
  cells = model.hour_cells() else [model.why_no_hours()]
  expect cells.filter(text => not hours.contains(" {text} ")) == []
}

test "whatever she does, the numbers on the screen are the model's" (script: Script) with sitting {
  check_against_model(each("", "WNEE sh", "Esl") + script.map(at => actions[at..at + 1]).join(""))
}

// What she might type into her file, well formed or not. None of it is in `sidewalk`.
const typed_lines: List<Str> = [
  "date: 2027-08-02",
  "date: tomorrow",
  "latitude: 51.5",
  "latitude: 51.5N",
  "start: 7:00",
  "start:",
  "noon: 13:00",
  "pace: 4",
  "square: 8",
  "minutes: 45",
  "minutes: lots",
  "avoid: 70",
  "avoid: asphalt",
  "TT,",
  "route: EEW",
  "route: east",
  "; start: earlier?",
]

test "whatever she presses, a line that the program hasn't read stays as she typed it" (
  script: Script,
) with sitting {
  typed = typed_lines[each(0..typed_lines.size)]
  original = each(sidewalk, "H..\n")
  others = original.lines().filter(line => line.cut(':').0 != typed.cut(':').0)
  keys = script.map(at => keys_for(action_at(at))).join("").replace("r", "")
  var she = Sitting(original)
  io.save(map_file, "{others.join("\n")}\n{typed}\n")
  _ = she.press("{keys} ss")
  expect io.read_text(map_file).lines().has(typed)
}

type Deed =
  | press(Action)
  | save
  | read
  | type_line(TypedLine)
  | repeat_line(u8)
  | delete_date
  | delete_latitude

type TypedLine = Int where 0 <= it < typed_lines.size
type Deeds = List<Deed> where it.size <= 16

fn without(text: Str, setting: Str) -> Text {
  text.lines().filter(line => not line.starts_with(setting)).map(line => "{line}\n").join("")
}

// She opens the sketch on the given day, pauses, does these things and saves.
fn sitting_after(deeds: [Deed], original: Str, chosen: Choices, day: Str) -> Sitting {
  var she = Sitting(original, chosen, today: day)
  _ = she.press(" ")
  for deed in deeds + [Deed.save] {
    text = io.read_text(map_file)
    match deed {
      :press(at) => _ = she.press(keys_for(action_at(at)))
      :save => _ = she.press("s")
      :read => _ = she.press("r")
      :type_line(at) => io.save(map_file, "{text}{typed_lines[at]}\n")
      :repeat_line(at) => io.save(map_file, "{text}{text.lines()[at % text.lines().size]}\n")
      :delete_date => io.save(map_file, without(text, "date"))
      :delete_latitude => io.save(map_file, without(text, "latitude"))
    }
  }

  she
}

fn file_after(deeds: [Deed], original: Str, chosen: Choices, day: Str) -> Text {
  _ = sitting_after(deeds, original, chosen, day)
  io.read_text(map_file)
}

test "whatever she does, her file doesn't depend on the day that she did it" (deeds: Deeds)
    with sitting {
  // Enter is left out, since the way that it walks rightly depends on the sun.
  unaided = deeds.filter(deed => not (deed is :press(at) and actions[at] == '\r'))
  original = each(bare, sidewalk)
  expect file_after(unaided, original, Choices {}, "2027-01-09")
    == file_after(unaided, original, Choices {}, "2027-08-02")
}

test "unless she moves the latitude, her file only has one that she typed" (deeds: Deeds)
    with sitting {
  unmoved = deeds.filter(deed => not (deed is :press(at) and actions[at] is '+' | '-'))
  chosen = each(Choices {}, Choices { date: Date.of(2027, 8, 1), start: 0 })
  for line in file_after(unmoved, bare, chosen, "2027-01-09").lines() {
    if line.starts_with("latitude") { expect typed_lines.has(line) }
  }
}

test "whatever came before a save, the saves after it go through" (deeds: Deeds) with sitting {
  var she = sitting_after(deeds, each(bare, sidewalk), Choices {}, "2027-01-09")
  if not status.line(she.app).starts_with("Saved.") { return }
  for keys in ["s", ">]+s", "s"] { expect shows(she.press(keys), "Saved.") }
}

test "whatever fails in a save, it isn't taken for an edit of hers" with sitting {
  var she = sitting_after([], each(bare, sidewalk), Choices {}, "2027-01-09")
  _ = she.press(">]+")
  simulate(() => serve(edit she.app, :save, map_file))
  shown = she.press(each(">]+s", ">]+rs"))
  expect shows(shown, "Saved.") and shows(shown, "start 17:00")
}

type Window = first | second
type Turn = step(Window, Move) | save(Window) | read(Window) | flip(FlippedLine) | empty_the_file
type Turns = List<Turn> where it.size <= 12
type FlippedLine = Int where 0 <= it < flipped_lines.size

// She deletes the first line that begins like one of these, or else types it.
const flipped_lines: List<Str> = [
  "route: E",
  "route: SP ; mine",
  "route: east",
  " route : W",
  "route:",
  "..=",
  ".H.",
  "?",
  "; route: N",
  "pace: 4",
]

fn flipped(text: Str, line: Str) -> Text {
  var lines = text.lines()
  if lines.find_where(other => other.starts_with(line)) is some(at) {
    _ = lines.remove(at)
  } else {
    lines.push(line)
  }

  lines.map(each_line => "{each_line}\n").join("")
}

fn rows_in(text: Str) -> List<Str> { text.lines().filter(line => not line.contains(":")) }

fn routes_in(text: Str) -> List<Str> {
  text.lines().filter_map(line => line.cut(';').0.cut_text("route").1?.cut(':').1?.trim())
}

fn check_saves(turns: [Turn]) {
  original = "start: 15:00\n.H.\n...\n" + each("", "route: E\n")

  // `known` is the text that each copy last read or saved.
  var apps = List.filled(2, Sitting(original).app), known = List.filled(2, copy original)
  for turn in turns + [Turn.save(:first), :save(:second)] {
    text = io.read_text(map_file)
    match turn {
      :step(who, move) => apps[Int(who)].go(move)
      :flip(at) => io.save(map_file, flipped(text, flipped_lines[at]))
      :empty_the_file => io.save(map_file, "")
      :read(who) => {
        edit app = apps[Int(who)]
        app.clear_news()
        serve(edit app, :reload, map_file)
        if not status.line(app).starts_with("Couldn't") { known[Int(who)] = text }
      }
      :save(who) => {
        edit app = apps[Int(who)]
        app.clear_news()
        serve(edit app, :save, map_file)
        has_read_map = rows_in(text) == rows_in(known[Int(who)])
        has_read_route =
          routes_in(text) is [] | [""] or routes_in(text) == routes_in(known[Int(who)])

        // The other copy's save puts a start back into a file that was emptied.
        has_read_start = not text.contains("start") or known[Int(who)].contains("start")
        may_save = has_read_map and has_read_route and has_read_start
        expect status.line(app).starts_with("Saved.") == may_save
        expect status.line(app).contains("map") == not has_read_map
        if may_save {
          known[Int(who)] = io.read_text(map_file)
        } else {
          expect status.line(app).contains("route") == not has_read_route
          expect io.read_text(map_file) == text
        }
      }
    }
  }
}

test "whoever edits or saves, a save goes through just when it has read the map and any route" (
  turns: Turns,
) with sitting {
  check_saves(turns)
}

test "a start that the other copy has added gets a save refused" with sitting {
  check_saves([:empty_the_file, :flip(6), :read(:second), :read(:first)])
}

test "only a change to its moves ends the retrying of a walk that was cut short" with sitting {
  // On the second street these stop at once, or after a step, which may be the saved route.
  walked = each("E E1r", "NsSEE1r", "SsEN 1rw")
  at = each(0..actions.size)
  check_against_model("{walked}{actions[at..at + 1]}11r")
}

type Slip { row: Third, column: Third, keys: Keys }
type Third = Int where 0 <= it < 3
type Keys = List<Action> where it.size <= 3
type Slips = List<Slip> where it.size <= 4

test "after any slips in the map, and keys that leave the moves alone, she has her whole walk" (
  moves: List<Move>,
  slips: Slips,
) with sitting {
  yard = "...\n.H.\n..W\n"
  var she = Sitting(yard)
  for move in moves { she.app.go(move) }
  whole = she.app.now.walk.moves()
  for slip in slips {
    at = slip.row * 4 + slip.column
    io.save(map_file, "{yard[..at]}={yard[at + 1..]}")
    _ = she.press("r")
    fitting = she.app.now.walk.moves()
    for key in slip.keys {
      _ = she.press(keys_for(action_at(key)))
      if she.app.now.walk.moves() != fitting { return }
    }
  }

  io.save(map_file, yard)
  _ = she.press("r")
  expect she.app.now.walk.moves() == whole
}

test "in longer sittings, the numbers on the screen are the model's" with sitting {
  check_against_model(
    each(
      "WNpEEES  SWNWu<,]}+WWSpWW>.[\{-NEEs",
      "EE Ws nuWoWuunou,",
      "EEs>]+1rWs2r3r1ro",
      "W>]+s4r5r6rs<<[-rN456sr",
      "NEs2<s<r>}+4s4r",
      "456r]+<r",
      "E4srsE5srsE6srs",
      "EEs1r",
      "EsBsrosBEsBsBs1srs",
      "EEhArAsrAr\rAwrlArAr",
      "lNESW u>]+)(r1r2r3r\rul",
      "0r0rlNr4rEs7srnou\r>u",
      "EEl(((( lulhlwl\x1bl\rl",
      "WNE El1r1r\r1r",
      ")r9r)9r(r0Esr((r00sr0r))",
      "WNE E1r1r1r",
      "EE1rnu>h11r1rNnu11r",
      "Es7srs7s7srs8srs8s8srs",
      "E78r]s+-s8ss78r>s",
      "EEsh1rnwu2rp>1r\r",
      "WSsNwo]<n\x1bWhh h\r",
    )
  )
}
