// Saves among random keys, and random edits to the file's settings.
import io
import time { Date }
import ../model { Action, Script, action_at, actions, keys_for }
import ../sketch { Choices }
import ../status
import ../testing/screens { shows }
import ../testing/sitting { Sitting, map_file }
import ../testing/sketches { bare, sidewalk }

// What she might type into her file, well formed or not. None of it is in `sidewalk`.
const typed_lines: List<Str> = [
  "date: 2027-08-02",
  "date: tomorrow",
  "latitude: 51.5",
  "latitude: 51.5N",
  "start: 7:00",
  "start:",
  "noon: 13:00",
  "pace: 4",
  "square: 8",
  "minutes: 45",
  "minutes: lots",
  "avoid: 70",
  "avoid: asphalt",
  "TT,",
  "route: EEW",
  "route: east",
  "; start: earlier?",
]

test "whatever she presses, a line that the program hasn't read stays as she typed it" (
  script: Script,
) with sitting {
  typed = typed_lines[each(0..typed_lines.size)]
  original = each(sidewalk, "H..\n")
  others = original.lines().filter(line => line.cut(':').0 != typed.cut(':').0)
  keys = script.map(at => keys_for(action_at(at))).join("").replace("r", "")
  var she = Sitting(original)
  io.save(map_file, "{others.join("\n")}\n{typed}\n")
  _ = she.press("{keys} ss")
  expect io.read_text(map_file).lines().has(typed)
}

type Deed =
  | press(Action)
  | save
  | read
  | type_line(TypedLine)
  | repeat_line(u8)
  | delete_date
  | delete_latitude

type TypedLine = Int where 0 <= it < typed_lines.size

type Deeds = List<Deed> where it.size <= 16

fn without(text: Str, setting: Str) -> Text {
  text.lines().filter(line => not line.starts_with(setting)).map(line => "{line}\n").join("")
}

// She opens the sketch on the given day, pauses, does these things and saves.
fn sitting_after(deeds: [Deed], original: Str, chosen: Choices, day: Str) -> Sitting {
  var she = Sitting(original, chosen, today: day)
  _ = she.press(" ")
  for deed in deeds + [Deed.save] {
    text = io.read_text(map_file)
    match deed {
      :press(at) => _ = she.press(keys_for(action_at(at)))
      :save => _ = she.press("s")
      :read => _ = she.press("r")
      :type_line(at) => io.save(map_file, "{text}{typed_lines[at]}\n")
      :repeat_line(at) => io.save(map_file, "{text}{text.lines()[at % text.lines().size]}\n")
      :delete_date => io.save(map_file, without(text, "date"))
      :delete_latitude => io.save(map_file, without(text, "latitude"))
    }
  }

  she
}

fn file_after(deeds: [Deed], original: Str, chosen: Choices, day: Str) -> Text {
  _ = sitting_after(deeds, original, chosen, day)
  io.read_text(map_file)
}

test "whatever she does, her file doesn't depend on the day that she did it" (deeds: Deeds)
    with sitting {
  // Enter is left out, since the way that it walks rightly depends on the sun.
  unaided = deeds.filter(deed => not (deed is :press(at) and actions[at] == '\r'))
  original = each(bare, sidewalk)
  expect file_after(unaided, original, Choices {}, "2027-01-09")
    == file_after(unaided, original, Choices {}, "2027-08-02")
}

test "unless she moves the latitude, her file only has one that she typed" (deeds: Deeds)
    with sitting {
  unmoved = deeds.filter(deed => not (deed is :press(at) and actions[at] is '+' | '-'))
  chosen = each(Choices {}, Choices { date: Date.of(2027, 8, 1), start: 0 })
  for line in file_after(unmoved, bare, chosen, "2027-01-09").lines() {
    if line.starts_with("latitude") { expect typed_lines.has(line) }
  }
}

test "whatever came before a save, the saves after it go through" (deeds: Deeds) with sitting {
  var she = sitting_after(deeds, each(bare, sidewalk), Choices {}, "2027-01-09")
  if not status.line(she.app).starts_with("Saved.") { return }
  for keys in ["s", ">]+s", "s"] { expect shows(she.press(keys), "Saved.") }
}
