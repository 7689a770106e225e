// What the screen shows, and what each key does.
import extra/term_ui as ui
import extra/tui { Key, Style }
import ./app { App, Screen, has_nothing_to_lose }
import ./daytime { hour, minute }
import ./help_view
import ./hours_view
import ./map_view
import ./report_view
import ./status
import ./walk { Walk }
import ./wording

const caution = "Estimates only rank routes. Any pavement can burn paws, so feel it first."

table key_summary(screen: Screen, offers_save: Bool) -> Str {
  :map          | _     => " ←↑↓→ walk  space pause  < > hour  h way home  c compare  l plan  ? keys  q quit"
  :hours(_)     | _     => " ←↑↓→ choose an hour  enter see it on the map  esc back"
  :help         | _     => " any key goes back"
  :confirm_quit | true  => " s save and quit  q quit anyway  esc keep walking"
  :confirm_quit | false => " q quit anyway  esc keep walking"
}

// What the view asks main to do with the sketch's file.
pub type Request = save | reload

// This runs again after every key or timer, so it changes the state only inside a handler.
pub fn show(edit app: App, has_file: Bool, serve: fn(edit App, Request)) {
  // Every screen has the caution.
  claim ui.text(content: caution) called

  // No part of an unsaved walk is dropped, unless she has been asked and quits anyway.
  claim never uses ui.quit except [quit_losing_nothing, quit_anyway]
  claim never uses quit_anyway except [press]

  ui.on_event(event => {
    :key(key, :plain) = event else return false
    app.clear_news()
    if app.is_time_lapse {
      app.is_time_lapse = false
    } else {
      press(edit app, key, has_file, serve)
    }

    true
  })

  if app.is_time_lapse and ui.every("time-lapse", 100ms) { app.shift_start(5 * minute) }

  title_bar(app.now.walk)
  ui.column(height: :fill, () => match app.screen {
    :map | :confirm_quit => walk_screen(app)
    :hours(comparison) => hours_view.show(comparison.outings, comparison.selected)
    :help => help_view.show()
  })

  ui.column(padding: (1, 0), () => ui.text(status.line(app), style: Style { bold: true }))
  ui.label(key_summary(app.screen, can_save_all(app, has_file)), style: Style { dim: true })
  ui.column(padding: (1, 0), () => ui.text(caution, style: Style { color: :yellow }))
}

fn press(edit app: App, key: Key, has_file: Bool, serve: fn(edit App, Request)) {
  claim before quit_anyway() { old app.screen is :confirm_quit and key is :char('q') }

  match app.screen {
    :map => press_on_map(edit app, key, serve)
    :hours(_) => press_on_hours(edit app, key)
    :help => app.screen = :map
    :confirm_quit => {
      app.screen = :map
      if key is :char('q') { quit_anyway() }
      if key is :char('s') and can_save_all(app, has_file) {
        serve(edit app, :save)
        if not app.has_unsaved_walk() { quit_losing_nothing(app) }
      }
    }
  }
}

// A save has only the part of the walk that fits.
fn can_save_all(app: App, has_file: Bool) -> Bool { has_file and not app.now.is_cut_short() }

fn quit_losing_nothing(app: App) {
  proved require has_nothing_to_lose(app)

  ui.quit()
}

fn quit_anyway() { ui.quit() }

fn press_on_hours(edit app: App, key: Key) {
  match key {
    :up => app.select_hour(-1)
    :down => app.select_hour(1)
    :left | :right => app.select_hour(12)
    :enter => app.try_hour()
    :escape | :char('c') | :char('q') => app.screen = :map
    else => {}
  }
}

fn press_on_map(edit app: App, key: Key, serve: fn(edit App, Request)) {
  match key {
    :up => app.go(:north)
    :right => app.go(:east)
    :down => app.go(:south)
    :left => app.go(:west)
    :char(' ') => app.pause(1)
    :char('p') => app.pause(10)
    :char('u') | :backspace => app.undo()
    :char(',') => app.shift_start(-10 * minute)
    :char('.') => app.shift_start(10 * minute)
    :char('<') => app.shift_start(-hour)
    :char('>') => app.shift_start(hour)
    :char('[') => app.shift_date(days: -1)
    :char(']') => app.shift_date(days: 1)
    :char('{') => app.shift_date(months: -1)
    :char('}') => app.shift_date(months: 1)
    :char('-') => app.shift_latitude(-1)
    :char('+') | :char('=') => app.shift_latitude(1)
    :char('(') => app.shift_minutes(-5)
    :char(')') => app.shift_minutes(5)
    :char('t') => app.start_time_lapse()
    :char('h') => app.toggle_suggestion(:home)
    :char('w') => app.toggle_suggestion(:water)
    :char('l') => app.toggle_plan()
    :enter => app.walk_ahead()
    :escape => app.put_away()
    :char('n') => app.start_over()
    :char('o') => app.open_saved()
    :char('c') => app.compare_hours()
    :char('r') => serve(edit app, :reload)
    :char('?') => app.screen = :help
    :char('v') => app.switch_layer()
    :char('s') if app.now.walk.visits.is_empty() =>
      app.tell("Walk a route first, and then save it.")
    :char('s') => serve(edit app, :save)
    :char('q') if app.has_unsaved_walk() => app.screen = :confirm_quit
    :char('q') => quit_losing_nothing(app)
    else => {}
  }
}

fn walk_screen(app: App) {
  walk = app.now.walk
  ui.row(height: :fill, gap: 1, () => {
    ui.canvas(
      width: :at_most(walk.world.block.columns * 2),
      (edit frame) => map_view.draw(edit frame, walk, app.ahead?.way(), app.layer),
    )

    report_view.show(app.now, app.ahead)
  })

  ui.canvas(height: :fixed(2), (edit frame) => report_view.draw_strip(edit frame, walk.visits))
}

fn title_bar(walk: Walk) {
  almanac = walk.world.almanac
  facts = [
    wording.date(almanac.date),
    wording.latitude(almanac.latitude),
    "start {daytime.format(walk.start)}",
    wording.sun_position(almanac.sun(walk.time())),
  ]
  ui.row(gap: 2, style: Style { reverse: true }, () => {
    ui.label(" Shady Dog Walk", style: Style { bold: true })
    ui.label(facts.join(" · "))
  })
}
