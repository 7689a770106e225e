// Which edits, by her or by another copy of the program, stop a save until they've been read.
import server/scenarios { becomes_true, read_file, write_file }
import ../testing/program { on_a_machine, open, press, quit, screen }
import ../testing/screens { left, right }
import ../testing/sketches { sidewalk }

test "a save doesn't undo the latitude that she has just typed into the file" with scenarios {
  on_a_machine(() => {
    write_file("block.txt", sidewalk)
    program = open("block.txt")
    hers = sidewalk.replace("34", "51.5")
    write_file("block.txt", hers)
    press(program, "{right}s", "the file's latitude has changed. Press r to read it first.")
    expect read_file("block.txt") == hers

    press(program, "rs", "Saved.")
    expect read_file("block.txt") == hers + "route: E\n"
    quit(program)
  })
}

const new_map = sidewalk.replace("H..", "H=\n..")

test "a save is refused if she has changed the map or typed a route, and says which"
    with scenarios {
  (hers, told) = each(
    (new_map + "route: SEPPW\n", "the file's map and route have changed."),
    (new_map, "the file's map has changed."),
    (sidewalk + "route: SEPPW\n", "the file's route has changed."),
    ("", "the file's map has changed."),
    (
      new_map.replace("34", "35") + "route: S\n",
      "the file's map, latitude and route have changed.",
    ),
  )
  on_a_machine(() => {
    write_file("block.txt", sidewalk)
    program = open("block.txt")
    write_file("block.txt", hers)
    press(program, "{right}{right}s", "Couldn't save: {told} Press r")
    expect read_file("block.txt") == hers
  })
}

test "after a save is refused, r and o open the route that she typed" with scenarios {
  on_a_machine(() => {
    write_file("block.txt", sidewalk)
    program = open("block.txt")
    write_file("block.txt", new_map + "route: SEPPW\n")
    press(program, "{right}{right}s", "Couldn't save")
    press(program, "ro", "15 m, 2m 30s")
    quit(program)
  })
}

test "a second route line stops a save and a reading, even if it's the same" with scenarios {
  hers = sidewalk + "route: E\nroute: E\n"
  on_a_machine(() => {
    write_file("block.txt", sidewalk + "route: E\n")
    program = open("block.txt")
    press(program, "{right}{right}", "10 m, 20s")
    write_file("block.txt", hers)
    press(program, "s", "Couldn't save: the file's route has changed. Press r to read it first.")
    press(program, "r", "Couldn't read it: line 6: route is set twice")
    press(program, "", "10 m, 20s")
    expect read_file("block.txt") == hers
  })
}

test "a second start line that she has added has to be read first, even if it's the same"
    with scenarios {
  on_a_machine(() => {
    write_file("block.txt", sidewalk)
    program = open("block.txt")
    write_file("block.txt", sidewalk + "start: 15:00\n")
    press(program, "{right}>s", "the file's start has changed")
    expect read_file("block.txt") == sidewalk + "start: 15:00\n"
  })
}

test "a new comment or a deleted route doesn't stop a save" with scenarios {
  hers = each(sidewalk, "; my street\n{sidewalk}", sidewalk.replace("H..", "H.. ; route: N"))
  original = each(sidewalk, sidewalk + "route: E\n")
  on_a_machine(() => {
    write_file("block.txt", original)
    program = open("block.txt")
    write_file("block.txt", hers)
    press(program, "{right}{right}s", "Saved.")
    expect read_file("block.txt") == hers + "route: EE\n"
  })
}

test "no minutes or avoid line gets a save refused, even a bad one or a second one" with scenarios {
  name = each("minutes", "avoid")
  typed = each("{name}: lots\n", "{name}: 8\n{name}: 9\n")
  on_a_machine(() => {
    write_file("block.txt", sidewalk)
    program = open("block.txt")
    write_file("block.txt", sidewalk + typed)
    press(program, "{right}s", "Saved.")
    expect read_file("block.txt") == sidewalk + typed + "route: E\n"
  })
}

test "a second copy doesn't save over the first one's route until it has read it" with scenarios {
  street = sidewalk.replace("H..", ".H.")
  on_a_machine(() => {
    write_file("block.txt", street)
    (first, second) = (open("block.txt"), open("block.txt"))
    press(first, "{right}s", "Saved.")
    press(second, "{left}s", "the file's route has changed. Press r")
    expect read_file("block.txt") == street + "route: E\n"

    press(second, "rs", "Saved.")
    expect read_file("block.txt") == street + "route: W\n"
    press(second, "{left}", "Your sketch ends there.")
    press(second, "s", "Saved.")
  })
}

test "two copies that save at once leave the sketch with one whole walk" with scenarios {
  on_a_machine(() => {
    write_file("block.txt", sidewalk)
    (older, newer) = (open("block.txt"), open("block.txt"))
    (first, second) = each((older, newer), (newer, older))
    press(first, right, "1 step")
    press(second, " >", "start 16:00")
    older.type_text("s")
    newer.type_text("s")
    expect becomes_true(
      1s,
      () => [first, second].any(program => screen(program).contains("Saved.")),
    )

    // The copy whose turn came last found a route that it hadn't read.
    if screen(first).contains("Saved.") {
      press(second, "", "the file's route has changed")
      expect read_file("block.txt") == sidewalk + "route: E\n"
      press(second, "rs", "Saved.")
      expect read_file("block.txt") == sidewalk.replace("15:00", "16:00") + "route: P\n"
    } else {
      press(first, "", "the file's start and route have changed")
      expect read_file("block.txt") == sidewalk.replace("15:00", "16:00") + "route: P\n"
      press(first, "rs", "Saved.")
      expect read_file("block.txt") == sidewalk.replace("15:00", "16:00") + "route: E\n"
    }

    quit(first)
    quit(second)
  })
}
