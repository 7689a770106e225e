// What the screen shows, and what each key does.
import extra/term_ui as ui
import extra/tui { Style }
import ./app { App }
import ./map_view

pub fn show(edit app: App) {
  ui.label("The Shady Dog Walk", style: Style { bold: true })
  ui.canvas((edit frame) => map_view.draw(edit frame, app.block))
  if ui.is_pressed(:char('q'), help: "quit") { ui.quit() }
  ui.key_help()
}
