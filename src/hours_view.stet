// The saved route at each hour, with the morning beside the afternoon.
import extra/term_ui as ui
import extra/tui { Frame, Style }
import ./daytime
import ./hours { Outing }
import ./palette
import ./report_view
import ./tally { Load }
import ./wording

const column_width = 40
const bar_width = 11

pub fn show(outings: [Outing], selected: Size) {
  chosen = outings[selected]
  ui.column(height: :fill, gap: 1, padding: (1, 1), () => {
    report_view.heading(
      "Your saved route of {chosen.exposure.steps().with_noun("step", "steps")}, ranked from least heat to most"
    )
    ui.canvas(height: :at_most(13), (edit frame) => draw_table(edit frame, outings, selected))
    ui.text(summary(chosen))
  })
}

fn summary(outing: Outing) -> Text {
  exposure = outing.exposure
  stretches = exposure.stretches.size.with_noun("exposed stretch", "exposed stretches")
  longest = if exposure.stretches.max() is some(steps) { ", the longest {steps}" } else { "" }
  "At {daytime.format(outing.start)}: {exposure.sunny_steps} sunny + {exposure.shaded_steps} shaded steps, {stretches}{longest}."
}

fn draw_table(edit frame: Frame, outings: [Outing], selected: Size) {
  hottest = outings.map(outing => outing.load).max() else return
  load_width = max(wording.load(hottest).size, 6)
  for left in [0, column_width] {
    frame.put(left, 0, " start rank sunny {"load".pad_start(load_width)}", Style { dim: true })
  }

  for index, outing in outings {
    (left, row) = (index / 12 * column_width, 1 + index % 12)
    cells = [
      "{if index == selected { ">" } else { " " }}{daytime.format(outing.start)}",
      "{outing.rank}".pad_start(4),
      "{outing.exposure.sunny_steps}".pad_start(5),
      wording.load(outing.load).pad_start(load_width),
    ]
    numbers = cells.join(" ")
    frame.put(left, row, numbers, Style { reverse: index == selected })
    if hottest > 0 {
      draw_bar(edit frame, left + numbers.size + 1, row, outing.load, hottest)
    }
  }
}

const eighths: [Str; 8] = ["", "▏", "▎", "▍", "▌", "▋", "▊", "▉"]

fn draw_bar(edit frame: Frame, column: Int, row: Int, load: Load, hottest: Load) {
  length = (load * bar_width * 8).ceil_div(hottest)
  color = palette.of_heat(load * 800 / hottest).color()
  frame.put(column, row, "█".repeat(length / 8) + eighths[length % 8], Style { color })
}
