// Reads the owner's file, saves a route in it, and remembers what it last said.
import io
import ./sketch { Choices, Sketch }
import ./walk { Move }
import ./wording

pub type FileError { pub message: Text }

// The text that a save is putting into the file, and what will be known once it's there.
data Attempt { text: Text, known: Sketch }

pub type SketchFile {
  // The sketch as it was last read, with the choices and the route that have been saved since.
  pub readonly known: Sketch,
  // A save that reported a failure, and so may or may not have reached the file.
  unconfirmed: Attempt? = none,
}

pub fn SketchFile.new(take just_read: Sketch) -> SketchFile { SketchFile { known: just_read } }

fn read_text(path: Path) -> Text {
  io.read_text(path) catch e {
    hint = if e.reason is :missing { " (--new would create it)" } else { "" }
    fail FileError { message: "{e.unquoted()}{hint}" }
  }
}

fn parse(text: Str) -> Sketch {
  Sketch.parse(text) catch e { fail FileError { message: e.message } }
}

// With no path, this is the sample.
pub fn load(path: Path?) -> Sketch {
  if path is some(file) { parse(read_text(file)) } else { parse(sketch.sample) }
}

// Returns what the file says now. Whatever differs from `known` is then an edit of hers.
pub fn SketchFile.read(edit self, path: Path) -> Sketch {
  text = read_text(path)
  @recognize_own_save(text)
  parse(text)
}

// A save can fail once its text is in the file, and that mustn't pass for an edit of hers.
fn SketchFile.recognize_own_save(edit self, text: Str) {
  if @unconfirmed.take() is some(attempt) and attempt.text == text { @known = attempt.known }
}

// The file is read again here, so that whatever she has changed in her editor is kept. If that's
// the map, or a setting which the save would write over, nothing is saved. With no path, the route
// is only remembered.
pub fn SketchFile.save(
  edit self,
  path: Path?,
  route: [Move],
  on_screen: Choices,
  has_chosen_latitude: Bool,
) {
  file = path else {
    @known.route = route
    return
  }

  io.update(file, wait: 2s, contents => {
    bytes = contents else fail io.error(file, :missing)
    text = bytes.utf8() else fail io.error(file, :not_utf8)
    @recognize_own_save(text)
    refuse_unread_changes(text, @known)
    choices = without_guesses(on_screen, text, has_chosen_latitude)
    new_text = sketch.with_walk(text, route, choices)
    @unconfirmed = Attempt { text: new_text, known: Sketch { ..@known, choices, route } }
    new_text.into_bytes()
  }) catch io.Error(e) {
    fail FileError { message: "{e.unquoted()}" }
  }

  if @unconfirmed.take() is some(attempt) { @known = attempt.known }
}

fn refuse_unread_changes(text: Str, known: Sketch) {
  var names = List<Text>()
  if sketch.has_changed_map(text, known.block) { names.push("map") }
  if sketch.changed_choice(text, known.choices) is some(setting) { names.push(setting.name) }
  if sketch.has_changed_route(text, known.route) { names.push("route") }
  if names.is_empty() { return }
  subject = "{wording.list(names)} {if names.size == 1 { "has" } else { "have" }}"
  fail FileError { message: "the file's {subject} changed. Press r to read it first." }
}

// Where her text has no line for the date or the latitude, the one on the screen may be a guess.
fn without_guesses(take choices: Choices, text: Str, has_chosen_latitude: Bool) -> Choices {
  if not sketch.has_setting(text, :date) { choices.date = none }
  if not sketch.has_setting(text, :latitude) and not has_chosen_latitude { choices.latitude = none }
  choices
}
