// The command line, the terminal, and plans in the real main. AGENTS.md says where other tests are.
import server/scenarios { read_file, run_command, write_file }
import ./testing/program { last_fact, on_a_machine, open, press, quit, screen }
import ./testing/screens { arrows, reassurances, shows }

test "README.md's example runs as shown" with scenarios {
  on_a_machine(() => {
    text = """
      ; A semicolon begins a comment.
      date: 2027-07-15
      latitude: 34
      start: 15:30
      noon: 13:00

      333.##.,Y,
      333H##T,,W
      cc2.##.__,

      """
    write_file("block.txt", text)
    program = open("block.txt")
    press(program, arrows("EEEEEE") + "h\r", "You're home.")
    for row in ["12 steps 60 m, 2m 00s", "sunny + shaded 3 + 9", "61 at 15:31", "heat load 49"] {
      expect shows(screen(program), row)
    }

    press(program, "s", "Saved.")
    expect read_file("block.txt") == text + "route: EEEEEEWWWWWW\n"
    press(program, "c", "Your saved route of 12 steps")
    for row in ["08:30 15 5 14", "13:30 24 10 101", ">15:30 20 3 49", "17:30 16 0 23"] {
      expect shows(screen(program), row)
    }

    press(program, arrows("SSSS") + "\r", "start 19:30")
    expect last_fact(program, "heat load") == "7"
    quit(program)
  })
}

test "the command line's choices come before the map's" with scenarios {
  on_a_machine(() => {
    write_file("block.txt", "date: 2027-03-01\nlatitude: 10\nstart: 8:00\nH.")
    program = open("block.txt --latitude -33.9 --start 6:45")
    press(program, "", "1 Mar 2027 · 33.9°S · start 06:45")
    quit(program)

    dated = open("block.txt --date 2027-12-25")
    press(dated, "", "25 Dec 2027 · 10°N · start 08:00")
    quit(dated)
  })
}

test "--new writes the sample, but never over a file" with scenarios {
  on_a_machine(() => {
    quit(open("--new block.txt"))
    expect read_file("block.txt") == sketch.sample

    write_file("block.txt", "H")
    expect run_command("--new block.txt").exit_code == 1 and read_file("block.txt") == "H"
  })
}

test "a bad map or option is reported before the screen opens" with scenarios {
  on_a_machine(() => {
    write_file("block.txt", "H.\n.?")
    bad_map = run_command("block.txt")
    expect bad_map.exit_code == 1 and bad_map.stderr.contains("line 2: '?' in column 2")
    missing = run_command("other.txt")
    expect missing.exit_code == 1 and missing.stderr.contains("--new would create it")
    for option in ["--latitude 91", "--start 25:00", "--date 2027-02-30", "--minutes 0", "--new"] {
      expect run_command(option).exit_code == 2
    }
  })
}

test "--help calls nothing safe" with scenarios {
  on_a_machine(() => {
    help = run_command("--help").stdout
    expect help.contains("dog walk") and reassurances(help) == []
  })
}

test "Ctrl-C isn't a success" with scenarios {
  on_a_machine(() => {
    program = open("")
    program.type_text("\x03")
    expect program.wait_for_exit(1s) == 130
  })
}

test "it says so if there's no terminal" with scenarios {
  on_a_machine(() => {
    result = run_command("")
    expect result.exit_code == 1 and result.stderr.contains("can't use the terminal")
  })
}

test "the terminal is put back after SIGTERM" with scenarios {
  on_a_machine(() => {
    program = open("")
    program.signal(:term)
    expect program.wait_for_exit(1s) is not none
    expect program.terminal_output().contains("\x1b[?1049l")  // This leaves the full screen.
  })
}

test "Enter adds the load and the hottest ground that were shown for the plan" with scenarios {
  on_a_machine(() => {
    program = open("--minutes 10")
    press(program, "l", "home at 15:40")
    press(program, "", " 0 m, 0s")
    (load, hottest) = (last_fact(program, "60 steps"), last_fact(program, "hottest ground"))
    press(program, "\r", "300 m, 10m 00s")
    expect "load {last_fact(program, "heat load")}" == load
    expect last_fact(program, "hottest ground") == hottest
    press(program, "u", " 0 m, 0s")
  })
}

test "960 steps don't fit on the sample, so she's told how short the plan is" with scenarios {
  set_time_limit(120s)
  on_a_machine(() => {
    write_file("block.txt", sketch.sample.replace("pace: 10", "pace: 1"))
    program = open("block.txt --minutes 16")
    press(program, "l", "The longest plan found is 5 minutes")
    press(program, "", "home at 15:40")
  })
}
