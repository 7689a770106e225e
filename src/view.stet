// What the screen shows, and what each key does.
import extra/term_ui as ui
import extra/tui { Style }
import ./app { App }
import ./daytime
import ./map_view
import ./walk { Walk }
import ./wording

pub fn show(edit app: App) {
  title_bar(app.walk)
  ui.canvas((edit frame) => map_view.draw(edit frame, app.walk, app.layer))
  ui.label(app.notice)
  if ui.is_pressed(:char('v'), help: "heat map") { app.switch_layer() }
  if ui.is_pressed(:char('q'), help: "quit") { ui.quit() }
  ui.key_help()
}

fn title_bar(walk: Walk) {
  almanac = walk.world.almanac
  facts = [
    wording.date(almanac.date),
    wording.latitude(almanac.latitude),
    "start {daytime.format(walk.start)}",
    wording.sun_position(almanac.sun(walk.time())),
  ]
  ui.row(gap: 2, style: Style { reverse: true }, () => {
    ui.label(" Shady Dog Walk", style: Style { bold: true })
    ui.label(facts.join(" · "))
  })
}
