// What the screen shows, and what each key does.
import extra/term_ui as ui
import extra/tui { Key, Style }
import ./app { App }
import ./daytime { hour, minute }
import ./map_view
import ./report_view
import ./walk { Walk }
import ./wording

const caution = " Estimates only rank routes. Any pavement can burn paws, so feel it first."
const key_summary = " ←↑↓→ walk  space pause  u undo  , . time  h way home  v heat map  q quit"

// This runs again after every key or timer, so it changes the state only inside a handler.
pub fn show(edit app: App) {
  ui.on_event(event => {
    :key(key, :plain) = event else return false
    app.notice.clear()
    if app.is_time_lapse { app.is_time_lapse = false } else { press(edit app, key) }
    true
  })

  if app.is_time_lapse and ui.every("time-lapse", 100ms) { app.shift_start(5 * minute) }

  title_bar(app.walk)
  ui.with_size((_, _) => walk_screen(app))
  ui.label(" {status(app)}", style: Style { bold: true })
  ui.label(key_summary, style: Style { dim: true })
  ui.label(caution, style: Style { color: :yellow })
}

fn press(edit app: App, key: Key) {
  match key {
    :up => app.go(:north)
    :right => app.go(:east)
    :down => app.go(:south)
    :left => app.go(:west)
    :char(' ') => app.pause(1)
    :char('p') => app.pause(10)
    :char('u') | :backspace => app.undo()
    :char(',') => app.shift_start(-10 * minute)
    :char('.') => app.shift_start(10 * minute)
    :char('<') => app.shift_start(-hour)
    :char('>') => app.shift_start(hour)
    :char('[') => app.shift_date(days: -1)
    :char(']') => app.shift_date(days: 1)
    :char('{') => app.shift_date(months: -1)
    :char('}') => app.shift_date(months: 1)
    :char('-') => app.shift_latitude(-1)
    :char('+') | :char('=') => app.shift_latitude(1)
    :char('t') => app.is_time_lapse = true
    :char('h') => app.toggle_advice(:home)
    :char('w') => app.toggle_advice(:water)
    :enter => app.follow_advice()
    :escape => app.dismiss_advice()
    :char('v') => app.switch_layer()
    :char('q') => ui.quit()
    else => {}
  }
}

fn status(app: App) -> Text {
  if not app.notice.is_empty() { return app.notice }
  if app.is_time_lapse {
    return "The day is going by. Press any key to stop at this time."
  }

  if app.advice is some(advice) { "{report_view.verdict(advice)} Enter walks it." } else { "" }
}

fn walk_screen(app: App) {
  ui.row(height: :fill, gap: 1, () => {
    map_width = app.walk.world.block.columns * 2
    ui.canvas(
      width: :at_most(map_width),
      (edit frame) => map_view.draw(edit frame, app.walk, app.advice, app.layer),
    )
    ui.column(width: :fixed(report_view.width), gap: 1, () => {
      report_view.underfoot(app.walk)
      report_view.totals(app.walk)
      if app.advice is some(advice) { report_view.suggestion(advice) }
    })
  })

  ui.canvas(height: :fixed(2), (edit frame) => report_view.draw_strip(edit frame, app.walk.visits))
}

fn title_bar(walk: Walk) {
  almanac = walk.world.almanac
  facts = [
    wording.date(almanac.date),
    wording.latitude(almanac.latitude),
    "start {daytime.format(walk.start)}",
    wording.sun_position(almanac.sun(walk.time())),
  ]
  ui.row(gap: 2, style: Style { reverse: true }, () => {
    ui.label(" Shady Dog Walk", style: Style { bold: true })
    ui.label(facts.join(" · "))
  })
}
