// Plays the same actions on the program and on the plain model in model.tests.
import io
import ./model { Model, Script, actions, is_edit, keys_for }
import ./testing/screens { shows_wrapped, squeezed }
import ./testing/sitting { Sitting, map_file }
import ./wording

// Each has a space at both ends, so that a match can be held to whole words.
fn padded_rows(text: Str) -> List<Text> { text.lines().map(row => " {squeezed(row)} ") }

// Compares the map's screen and her file after each action, and the screen of hours at the end.
fn check_against_model(script: Str) {
  var model = Model.new(is_unplaced: each(false, true))
  var she = Sitting(model.file_text())
  for action in script.chars {
    model.act(action)
    if is_edit(action) { io.save(map_file, model.file_text()) }
    shown = she.press(keys_for(action))
    rows = padded_rows(shown)
    expect model.map_rows().filter(text => not rows.any(row => row.ends_with(" {text.trim()} ")))
      == []
    expect rows.any(row => row.contains(" suggested ")) == model.shows_a_way()
    expect rows.any(row => row.contains(" Plan home at ")) == model.shows_a_plan()
    expect shows_wrapped(shown, " is {wording.minutes_and_seconds(model.shortfall())} short.")
      == (model.shortfall() > 0)
    expect shows_wrapped(shown, " short.") == (model.shortfall() > 0)
    expect shows_wrapped(shown, "avoid") == model.has_avoid()
    if not model.has_avoid() { expect not shows_wrapped(shown, "hot step") }
    hot_steps = model.hot_steps_ahead()
    expect shows_wrapped(shown, " has {hot_steps.with_noun("hot step", "hot steps")}.")
      == (hot_steps > 0)
    expect (shows_wrapped(shown, "hot step.") or shows_wrapped(shown, "hot steps."))
      == (hot_steps > 0)
    expect shows_wrapped(shown, "more heat than the shortest.") == model.has_more_heat_ahead()
    expect she.app.has_unsaved_walk() == model.asks_before_quitting()
    expect io.read_text(map_file) == model.file_text()
  }

  hours = padded_rows(she.press("c")).join("")
  cells = model.hour_cells() else [model.why_no_hours()]
  expect cells.filter(text => not hours.contains(" {text} ")) == []
}

test "whatever she does, the numbers on the screen are the model's" (script: Script) with sitting {
  check_against_model(each("", "WNEE sh", "Esl") + script.map(at => actions[at..at + 1]).join(""))
}

test "in longer sittings, the numbers on the screen are the model's" with sitting {
  check_against_model(
    each(
      "WNpEEES  SWNWu<,]}+WWSpWW>.[\{-NEEs",
      "EE Ws nuWoWuunou,",
      "EEs>]+1rWs2r3r1ro",
      "W>]+s4r5r6rs<<[-rN456sr",
      "NEs2<s<r>}+4s4r",
      "456r]+<r",
      "E4srsE5srsE6srs",
      "EEs1r",
      "EsBsrosBEsBsBs1srs",
      "EEhArAsrAr\rAwrlArAr",
      "lNESW u>]+)(r1r2r3r\rul",
      "0r0rlNr4rEs7srnou\r>u",
      "EEl(((( lulhlwl\x1bl\rl",
      "WNE El1r1r\r1r",
      ")r9r)9r(r0Esr((r00sr0r))",
      "WNE E1r1r1r",
      "EE1rnu>h11r1rNnu11r",
      "Es7srs7s7srs8srs8s8srs",
      "E78r]s+-s8ss78r>s",
      "EEsh1rnwu2rp>1r\r",
      "WSsNwo]<n\x1bWhh h\r",
    )
  )
}

test "only a change to its moves ends the retrying of a walk that was cut short" with sitting {
  // On the second street these stop at once, or after a step, which may be the saved route.
  walked = each("E E1r", "NsSEE1r", "SsEN 1rw")
  at = each(0..actions.size)
  check_against_model("{walked}{actions[at..at + 1]}11r")
}
