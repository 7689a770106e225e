// What r takes in, and how a walk outlasts a slip in the map.
import io
import server/scenarios { HostProcess, read_file, write_file }
import ./model { Action, action_at, keys_for }
import ./testing/program { last_fact, on_a_machine, open, press, quit, screen }
import ./testing/screens { left, right }
import ./testing/sitting { Sitting, map_file }
import ./testing/sketches { crossing, lane, sidewalk }
import ./walk { Move }

test "r reads her edits, and keeps the walk and the hour that she's trying" with scenarios {
  on_a_machine(() => {
    write_file("block.txt", sidewalk)
    program = open("block.txt")
    press(program, "{right}{right}<<", "2 + 0")

    write_file("block.txt", sidewalk.replace("H..", "HT.").replace("34", "20"))
    press(program, "r", "20°N · start 13:00")
    press(program, "", "1 + 1")

    write_file("block.txt", sidewalk.replace("H..", "H?."))
    press(program, "r", "Couldn't read it: line 4")
    press(program, "", "1 + 1")

    write_file("block.txt", sidewalk.replace("H..", "H.3"))
    press(program, "r", "The new map blocks your walk at move 2")
    program.type_text("q")
    quit(program)
  })
}

test "r takes in minutes that she has changed, even if she has saved since" with scenarios {
  on_a_machine(() => {
    write_file("block.txt", lane + "minutes: 7\n")
    program = open("block.txt")
    press(program, "(", "aim 5 minutes")
    press(program, "(r", "The map has been read again.")
    press(program, "", "aim 5 minutes")

    write_file("block.txt", lane + "minutes: 118\n")
    press(program, "{right}s", "Saved.")
    press(program, "", "aim 5 minutes")
    expect read_file("block.txt") == lane + "minutes: 118\nstart: 15:00\nroute: E\n"
    press(program, "r", "aim 118 minutes")
    press(program, ")", "aim 120 minutes")
    quit(program)
  })
}

test "r takes avoid in as the file has it, and a save leaves it alone" with scenarios {
  on_a_machine(() => {
    write_file("block.txt", crossing)
    program = open("block.txt")
    press(program, "w", "suggested")
    for (line, load) in [("avoid: 70\n", "219"), ("", "208")] {
      write_file("block.txt", crossing + line)
      press(program, "r", load)
      expect last_fact(program, "suggested 6 steps") == load
    }

    write_file("block.txt", crossing + "avoid: 70\n")
    press(program, "\rs", "Saved.")
    expect read_file("block.txt") == crossing + "avoid: 70\nstart: 15:00\nroute: NEEEES\n"
    quit(program)
  })
}

const straight = "H.....\n"

// She walks five steps with a pause after the second.
pub fn open_and_walk() -> HostProcess {
  write_file("block.txt", straight)
  program = open("block.txt")
  press(program, "{right.repeat(2)} {right.repeat(3)}", "25 m, 1m 50s")
  program
}

pub fn mistype_the_map(program: HostProcess) {
  write_file("block.txt", "H.=...\n")
  press(program, "r", "The new map blocks your walk at move 2")
  press(program, "", " 5 m, 10s")
}

test "each r tries the whole of a walk that r cut short" with scenarios {
  on_a_machine(() => {
    program = open_and_walk()
    at_first = screen(program)
    mistype_the_map(program)

    write_file("block.txt", "H...=.\n")
    press(program, "r", "The new map blocks your walk at move 5")
    press(program, "", "15 m, 1m 30s")

    write_file("block.txt", straight)
    press(program, "r", "The map has been read again.")
    press(program, "", "25 m, 1m 50s")
    press(
      program,
      "",
      at_first.lines().first_where(row => row.contains("heat load")) else panic("no load"),
    )
  })
}

test "a blocked step, a new start or an unreadable map doesn't lose the rest" with scenarios {
  on_a_machine(() => {
    program = open_and_walk()
    mistype_the_map(program)
    press(program, right, "There's a fence in the way.")
    write_file("block.txt", "H.?...\n")
    press(program, ">r", "Couldn't read it")

    write_file("block.txt", straight)
    press(program, "r", "25 m, 1m 50s")
    press(program, "", "start 16:00")
  })
}

test "once she walks on from a walk that was cut short, that's her walk" with scenarios {
  on_a_machine(() => {
    program = open_and_walk()
    mistype_the_map(program)
    press(program, left, "10 m, 20s")

    write_file("block.txt", straight)
    press(program, "rs", "Saved.")
    expect read_file("block.txt") == straight + "start: 15:00\nroute: EW\n"
  })
}

test "a save has only the part of the walk that fits, and doesn't lose the rest" with scenarios {
  on_a_machine(() => {
    program = open_and_walk()
    mistype_the_map(program)
    press(program, "s", "Saved.")
    expect read_file("block.txt") == "H.=...\nstart: 15:00\nroute: E\n"

    write_file("block.txt", straight + "start: 15:00\nroute: E\n")
    press(program, "r", "25 m, 1m 50s")
    press(program, "c", "Your saved route of 1 step,")
    press(program, "cq", "This walk isn't saved.")
  })
}

type Slip { row: Third, column: Third, keys: Keys }

type Third = Int where 0 <= it < 3

type Keys = List<Action> where it.size <= 3

type Slips = List<Slip> where it.size <= 4

test "after any slips in the map, and keys that leave the moves alone, she has her whole walk" (
  moves: List<Move>,
  slips: Slips,
) with sitting {
  yard = "...\n.H.\n..W\n"
  var she = Sitting(yard)
  for move in moves { she.app.go(move) }
  whole = she.app.now.walk.moves()
  for slip in slips {
    at = slip.row * 4 + slip.column
    io.save(map_file, "{yard[..at]}={yard[at + 1..]}")
    _ = she.press("r")
    fitting = she.app.now.walk.moves()
    for key in slip.keys {
      _ = she.press(keys_for(action_at(key)))
      if she.app.now.walk.moves() != fitting { return }
    }
  }

  io.save(map_file, yard)
  _ = she.press("r")
  expect she.app.now.walk.moves() == whole
}
