// Every key, and what the map's marks and the numbers mean.
import extra/term_ui as ui
import extra/tui { Style }
import ./report_view

const keys: List<(Str, Str)> = [
  ("arrows", "walk one square"),
  ("space p", "pause 1 or 10 minutes"),
  ("u  n", "undo, or start a new walk"),
  ("h  w", "a cooler way home, to water"),
  ("l", "plan the rest of the walk"),
  ("( )", "aim for 5 minutes less, more"),
  (", .", "start 10 min earlier, later"),
  ("< >", "start an hour earlier, later"),
  ("[ ] \{ }", "change the day, the month"),
  ("- +", "move 1° south, north"),
  ("t", "watch the day go by"),
  ("v", "show light, or ground heat"),
  ("s  o", "save the route, or open it"),
  ("c", "compare it at other hours"),
  ("r", "read the map's file again"),
  ("q", "quit"),
]

const legend: List<(Str, Str)> = [
  ("🐕 •", "the dog and its tracks"),
  ("↑ ⇑", "go this way; the first of two"),
  ("H⌂ W≈", "home, a water stop"),
  ("░░", "shade; redder ground is hotter"),
  ("♣♣ ╪╪", "a tree, a fence"),
  (" 4", "a building's storeys"),
  ("· ┴┬", "concrete, brick"),
  ("_ ,", "dirt, grass; asphalt is plain"),
  ("0-9", "on the heat map, tens of heat"),
]

const numbers = "Heat isn't a temperature. 0 is hours without daylight, and 100 is asphalt after hours of overhead sun. Load is heat times minutes, added up."

pub fn show() {
  ui.row(height: :fill, gap: 1, padding: (1, 1), () => {
    ui.column(width: :fixed(38), () => {
      report_view.heading("Keys")
      definitions(keys, 9)
    })

    ui.column(width: :fixed(38), () => {
      report_view.heading("The map")
      definitions(legend, 7)
      ui.label("")
      report_view.heading("The numbers")
      ui.text(numbers)
    })
  })
}

fn definitions(entries: [(Str, Str)], term_width: Size) {
  for (term, meaning) in entries {
    ui.row(() => {
      ui.label(term, style: Style { bold: true }, width: :fixed(term_width))
      ui.label(meaning)
    })
  }
}
