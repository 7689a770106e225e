// Two copies of the program take random turns on one file, while she edits its map and route.
import io
import ../main { serve }
import ../status
import ../testing/sitting { Sitting, map_file }
import ../walk { Move }

type Window = first | second

type Turn = step(Window, Move) | save(Window) | read(Window) | flip(FlippedLine) | empty_the_file

type Turns = List<Turn> where it.size <= 12

type FlippedLine = Int where 0 <= it < flipped_lines.size

// She deletes the first line that begins like one of these, or else types it.
const flipped_lines: List<Str> = [
  "route: E",
  "route: SP ; mine",
  "route: east",
  " route : W",
  "route:",
  "..=",
  ".H.",
  "?",
  "; route: N",
  "pace: 4",
]

fn flipped(text: Str, line: Str) -> Text {
  var lines = text.lines()
  if lines.find_where(other => other.starts_with(line)) is some(at) {
    _ = lines.remove(at)
  } else {
    lines.push(line)
  }

  lines.map(each_line => "{each_line}\n").join("")
}

fn rows_in(text: Str) -> List<Str> { text.lines().filter(line => not line.contains(":")) }

fn routes_in(text: Str) -> List<Str> {
  text.lines().filter_map(line => line.cut(';').0.cut_text("route").1?.cut(':').1?.trim())
}

fn check_saves(turns: [Turn]) {
  original = "start: 15:00\n.H.\n...\n" + each("", "route: E\n")

  // `known` is the text that each copy last read or saved.
  var apps = List.filled(2, Sitting(original).app), known = List.filled(2, copy original)
  for turn in turns + [Turn.save(:first), :save(:second)] {
    text = io.read_text(map_file)
    match turn {
      :step(who, move) => apps[Int(who)].go(move)
      :flip(at) => io.save(map_file, flipped(text, flipped_lines[at]))
      :empty_the_file => io.save(map_file, "")
      :read(who) => {
        edit app = apps[Int(who)]
        app.clear_news()
        serve(edit app, :reload, map_file)
        if not status.line(app).starts_with("Couldn't") { known[Int(who)] = text }
      }
      :save(who) => {
        edit app = apps[Int(who)]
        app.clear_news()
        serve(edit app, :save, map_file)
        has_read_map = rows_in(text) == rows_in(known[Int(who)])
        has_read_route =
          routes_in(text) is [] | [""] or routes_in(text) == routes_in(known[Int(who)])

        // The other copy's save puts a start back into a file that was emptied.
        has_read_start = not text.contains("start") or known[Int(who)].contains("start")
        may_save = has_read_map and has_read_route and has_read_start
        expect status.line(app).starts_with("Saved.") == may_save
        expect status.line(app).contains("map") == not has_read_map
        if may_save {
          known[Int(who)] = io.read_text(map_file)
        } else {
          expect status.line(app).contains("route") == not has_read_route
          expect io.read_text(map_file) == text
        }
      }
    }
  }
}

test "whoever edits or saves, a save goes through just when it has read the map and any route" (
  turns: Turns,
) with sitting {
  check_saves(turns)
}

test "a start that the other copy has added gets a save refused" with sitting {
  check_saves([:empty_the_file, :flip(6), :read(:second), :read(:first)])
}
