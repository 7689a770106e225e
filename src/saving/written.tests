// What a save writes in her file, and what it leaves alone.
import io
import server/scenarios { read_file, write_file }
import ../main { today }
import ../testing/program { on_a_machine, open, press, quit }
import ../testing/screens { right, shows }
import ../testing/sitting { Sitting, map_file }
import ../testing/sketches { bare, lane, sidewalk }
import ../wording

test "a saved route is there next time, and her edits in the meantime are kept" with scenarios {
  on_a_machine(() => {
    write_file("block.txt", sidewalk)
    first = open("block.txt")
    write_file("block.txt", sidewalk + "pace: 10 ; with sniffing\n")
    press(first, "{right} {right}>s", "Saved.")
    quit(first)
    expect read_file("block.txt")
      == sidewalk.replace("15:00", "16:00") + "pace: 10 ; with sniffing\nroute: EPE\n"

    second = open("block.txt")
    press(second, "o", "Underfoot at 16:01:20")
    quit(second)
  })
}

test "with no file, a route is kept until she quits" with scenarios {
  on_a_machine(() => {
    program = open("")
    press(program, " s", "Kept until you quit.")
    press(program, "r", "This is the sample.")
    press(program, "c", "Your saved route of 0 steps")
  })
}

test "a sketch with no date or latitude still has none after a save" with scenarios {
  on_a_machine(() => {
    write_file("block.txt", bare)
    first = open("block.txt")
    press(first, "{right}{right}s", "Saved.")
    quit(first)
    expect read_file("block.txt") == bare + "start: 15:00\nroute: EE\n"

    first_day = today()
    scenarios.move_clock(187 * 24h)
    expect today() != first_day
    later = open("block.txt")
    press(later, "", "{wording.date(today())} · 40°N")
    press(later, "", "The map gives no latitude")
    quit(later)
  })
}

test "reading the map chooses nothing, and a date that she adds has to be read" with scenarios {
  on_a_machine(() => {
    write_file("block.txt", bare)
    program = open("block.txt")
    press(program, "{right}rs", "Saved.")
    press(program, right, "2 steps")
    press(program, "s", "Saved.")
    saved = bare + "start: 15:00\nroute: EE\n"
    expect read_file("block.txt") == saved

    write_file("block.txt", saved + "date: 2027-08-01\n")
    press(program, "s", "the file's date has changed")
    press(program, "r", "1 Aug 2027")
    press(program, "s", "Saved.")
    expect read_file("block.txt") == saved + "date: 2027-08-01\n"
    quit(program)
  })
}

test "a save adds a latitude that she chose, but never a date" with scenarios {
  on_a_machine(() => {
    write_file("block.txt", bare)
    by_keys = open("block.txt --date 2027-08-01")
    press(by_keys, "++]{right}s", "Saved.")
    press(by_keys, "r", "The map has been read again.")
    press(by_keys, "", "2 Aug 2027 · 42°N")
    expect read_file("block.txt") == bare + "latitude: 42\nstart: 15:00\nroute: E\n"
    quit(by_keys)

    write_file("block.txt", bare)
    by_option = open("block.txt --latitude 51.5")
    press(by_option, "{right}s", "Saved.")
    expect read_file("block.txt") == bare + "latitude: 51.5\nstart: 15:00\nroute: E\n"
    quit(by_option)
  })
}

test "a key that can't move the latitude doesn't choose it" with sitting {
  var she = Sitting("latitude: 90\nH")
  io.save(map_file, "H\n")
  expect shows(she.press(" +s"), "Saved.") and not io.read_text(map_file).contains("latitude")
  expect shows(she.press("-s"), "Saved.") and io.read_text(map_file).contains("latitude: 89\n")
}

test "a save updates her date line, and doesn't bring it back once she deletes it" with scenarios {
  on_a_machine(() => {
    write_file("block.txt", "date: 2027-07-15 ; summer\n" + bare)
    program = open("block.txt")
    press(program, "]{right}s", "Saved.")
    undated = bare + "start: 15:00\nroute: E\n"
    expect read_file("block.txt") == "date: 2027-07-16 ; summer\n" + undated

    write_file("block.txt", undated)
    press(program, right, "2 steps")
    press(program, "s", "Saved.")
    press(program, "", "16 Jul 2027")
    expect read_file("block.txt") == undated.replace("route: E", "route: EE")
    quit(program)
  })
}

test "a save keeps a new noon, square and pace, and doesn't take them in" with scenarios {
  typed = "noon: 13:00\nsquare: 8\npace: 4\n"
  on_a_machine(() => {
    write_file("block.txt", sidewalk + "route: E\n")
    program = open("block.txt")
    press(program, "{right}{right}", "10 m, 20s")
    write_file("block.txt", sidewalk + "route: E\n" + typed)
    press(program, "s", "Saved.")
    press(program, "", "10 m, 20s")
    expect read_file("block.txt") == sidewalk + "route: EE\n" + typed
    press(program, "r", "16 m, 8s")
  })
}

test "--minutes comes before the file's, even after r, and a save doesn't write it" with scenarios {
  typed = each("", "minutes: 45\n")
  on_a_machine(() => {
    write_file("block.txt", sidewalk + typed)
    program = open("block.txt --minutes 10")
    press(program, "r", "The map has been read again.")
    press(program, "", "aim 10 minutes")
    press(program, "){right}s", "Saved.")
    expect read_file("block.txt") == sidewalk + typed + "route: E\n"
    quit(program)
  })
}

test "a plan is only saved once it's walked" with scenarios {
  on_a_machine(() => {
    write_file("block.txt", lane + "minutes: 8\n")
    program = open("block.txt")
    press(program, "{right} ls", "Saved.")
    press(program, "", "home at 15:09")
    expect read_file("block.txt") == lane + "minutes: 8\nstart: 15:00\nroute: EP\n"
    press(program, "\r", "8 steps")
    press(program, "s", "Saved.")
    expect read_file("block.txt") == lane + "minutes: 8\nstart: 15:00\nroute: EPWWWWEEE\n"
    quit(program)
  })
}
