// Saves that meet a failing disk, a crash or a file that can't be read.
import io
import server/scenarios { becomes_true, read_file, set_disk_fault, write_file }
import ../main { serve }
import ../testing/program { on_a_machine, open, press, quit, screen }
import ../testing/screens { right, shows }
import ../testing/sitting { Sitting, map_file }
import ../testing/sketches { bare, sidewalk }

test "a save that fails says so, leaves the sketch alone and doesn't quit" with scenarios {
  on_a_machine(() => {
    write_file("block.txt", sidewalk)
    program = open("block.txt")
    set_disk_fault(:full)
    press(program, "{right}qs", "Couldn't save")
    expect read_file("block.txt") == sidewalk

    set_disk_fault(:ok)
    press(program, "s", "Saved.")
    quit(program)
  })
}

test "a save leaves alone a file that has gone, or that it can't read" with sitting {
  var she = Sitting(sidewalk)
  io.remove(map_file)
  expect shows(she.press("{right}s"), "Couldn't save") and not io.exists(map_file)

  in_latin_1 = concat([sidewalk, "; caf", [0xe9]])
  io.save(map_file, in_latin_1)
  expect shows(she.press("s"), "Couldn't save") and io.read(map_file) == in_latin_1
  expect she.app.has_unsaved_walk()
}

test "a crash during a save leaves the old sketch or the new one" with scenarios {
  on_a_machine(() => {
    write_file("block.txt", sidewalk)
    program = open("block.txt")
    set_disk_fault(:slow(10ms))
    program.type_text("{right}s")
    scenarios.wait(each(1..=30) * 5ms)
    program.signal(:kill)
    set_disk_fault(:ok)
    saved = read_file("block.txt")
    expect saved == sidewalk or saved == sidewalk + "route: E\n"
  })
}

test "whatever fails in a save, the sketch is whole, and if it said Saved, it's the new one"
    with scenarios {
  on_a_machine(() => {
    write_file("block.txt", sidewalk)
    program = open("block.txt")
    said_saved = simulate(() => {
      program.type_text("{right}s")
      becomes_true(5s, () => screen(program).contains("Saved."))
    })

    scenarios.power_loss()
    saved = read_file("block.txt")
    expect saved == sidewalk + "route: E\n" or (saved == sidewalk and not said_saved)
  })
}

test "a save that fails doesn't get the next one refused" with scenarios {
  on_a_machine(() => {
    write_file("block.txt", bare)
    program = open("block.txt")
    set_disk_fault(:error_after(each(0..16)), optional: true)
    program.type_text("{right}s")
    scenarios.wait(5s)
    set_disk_fault(:ok)
    press(program, ">", "start 16:00")
    press(program, "s", "Saved.")
    expect read_file("block.txt") == bare + "start: 16:00\nroute: E\n"
  })
}

test "whatever fails in a save, it isn't taken for an edit of hers" with sitting {
  var she = Sitting(each(bare, sidewalk), today: "2027-01-09")
  _ = she.press(" s>]+")
  simulate(() => serve(edit she.app, :save, map_file))
  shown = she.press(each(">]+s", ">]+rs"))
  expect shows(shown, "Saved.") and shows(shown, "start 17:00")
}
