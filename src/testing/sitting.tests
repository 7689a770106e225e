// Runs the view and main's reading and saving, with no terminal. That's quick enough for random
// scripts. A test gets the fake disk by saying `with sitting`.
import io
import extra/term_ui as ui
import ../app { App }
import ../main { serve }
import ../sketch { Choices }
import ../sketch_file
import ../view
import ./helpers { almanac }
import ./screens { caution, reassurances }

pub const map_file: Path = "block.txt"

pub data Sitting { app: App, session: ui.Session }

// Writes her file, and opens it on this day.
pub fn Sitting.new(text: Str, chosen: Choices = Choices {}, today: Str = "2027-07-15") -> Sitting {
  io.save(map_file, text)
  app = App.new(sketch_file.load(map_file), chosen, almanac(today).date)
  Sitting { app, session: ui.Session.new((80, 24)) }
}

// Types the keys, and returns the screen.
pub fn Sitting.press(edit self, keys: Str) -> Text {
  @session.send_keys(keys, uses_alt: false)
  frame = @session.render((edit provider) => with ui.View = edit provider {
    view.show(edit @app, has_file: true, (edit app, request) => serve(edit app, request, map_file))
  })

  screen = frame.text()
  expect screen.contains(caution) and reassurances(screen) == []
  screen
}
