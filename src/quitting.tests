// When q asks first, and what she can answer.
import extra/term_ui as ui
import server/scenarios { read_file, set_disk_fault, write_file }
import ./reading_again { mistype_the_map, open_and_walk }
import ./testing/helpers { app_of }
import ./testing/program { on_a_machine, open, press, quit, screen }
import ./testing/screens { right }
import ./testing/sketches { alley, in_july, sidewalk }
import ./view { render, screen_after }

test "q asks first if the walk isn't saved" {
  (keys, quits) =
    each(("q", true), (" q", false), (" qq", true), (" qs", true), (" q\x1b", false), (" sq", true))
  var app = app_of(alley), session = ui.Session.new((80, 24))
  session.send_keys(keys)
  _ = render(edit session, edit app)
  expect session.has_quit() == quits
}

test "q on the hours or the help goes back to the map, and neither quits nor asks" {
  map = in_july + "route: E\nH..."
  walked = right.repeat(each(1, 2))
  var app = app_of(map), session = ui.Session.new((80, 24))
  session.send_keys(walked + each("cq", "cc", "?q"))
  expect render(edit session, edit app) == screen_after(walked, map) and not session.has_quit()
}

test "with no file, quitting doesn't offer to save the walk" with scenarios {
  on_a_machine(() => {
    program = open("")
    press(program, " q", "This walk isn't saved")
    expect not screen(program).contains("save and quit")
    press(program, "s", "space pause")
    expect program.wait_for_exit(1s) is none
  })
}

type Storage = usual | no_file | full_disk | start_edited

test "asked about an unsaved walk, she only leaves with it in her file, or by q" with scenarios {
  (storage, answer) = (each(Storage.all), each("s", "S", "y", "n", "\r", " ", "o"))
  on_a_machine(() => {
    write_file("block.txt", sidewalk)
    program = open(if storage is :no_file { "" } else { "block.txt" })
    match storage {
      :usual | :no_file => {}
      :full_disk => set_disk_fault(:full, optional: answer != "s")
      :start_edited => write_file("block.txt", sidewalk.replace("15:00", "9:00"))
    }

    press(program, "  q", "q quit anyway")
    program.type_text(answer)
    has_left = program.wait_for_exit(1s) is not none
    expect has_left == (read_file("block.txt")?.contains("route: PP\n") == true)
    if storage is :usual { expect has_left == (answer == "s") }
  })
}

test "q asks about a walk that's cut off, and doesn't offer to save a part of it" with scenarios {
  spoiled = sidewalk.replace("H..", each("H=.", "H.="))
  on_a_machine(() => {
    write_file("block.txt", sidewalk)
    program = open("block.txt")
    write_file("block.txt", spoiled)
    press(program, "{right}{right}r", "The new map blocks your walk")
    press(program, "q", "This walk isn't saved, and part of it is cut off by the map.")
    press(program, "", " q quit anyway  esc keep walking")
    expect not screen(program).contains("save and quit")
    program.type_text("s")
    expect program.wait_for_exit(1s) is none and read_file("block.txt") == spoiled

    program.type_text("\x1b")
    scenarios.wait(1s)
    write_file("block.txt", sidewalk)
    press(program, "r", "10 m, 20s")
    press(program, "q", "s save and quit")
    quit(program)
  })
}

test "q quits at once if the walk that's cut off is the saved route" with scenarios {
  spoiled = sidewalk.replace("H..", each("H=.", "H.=")) + "route: EE\n"
  on_a_machine(() => {
    write_file("block.txt", sidewalk)
    program = open("block.txt")
    press(program, "{right}{right}s", "Saved.")
    write_file("block.txt", spoiled)
    press(program, "r", "The new map blocks your walk")
    quit(program)
    expect read_file("block.txt") == spoiled
  })
}

test "q asks if only the part that fits has been saved" with scenarios {
  on_a_machine(() => {
    program = open_and_walk()
    mistype_the_map(program)
    press(program, "s", "Saved.")
    press(program, "q", "part of it is cut off")
    quit(program)
  })
}
