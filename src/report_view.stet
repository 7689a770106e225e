// The numbers beside the map, and the strip below it.
import extra/term_ui as ui
import extra/tui { Frame, Style }
import ./ahead { Ahead }
import ./daytime
import ./heat { Avoid }
import ./palette
import ./situation { Situation }
import ./tally
import ./walk { Minutes, Visit, Walk }
import ./way { Suggestion }
import ./wording

const width = 29

pub fn show(now: Situation, ahead: Ahead?) {
  // On 24 rows, `avoid` needs the room between the sections.
  ui.column(width: :fixed(width), gap: if now.avoid is none { 1 } else { 0 }, () => {
    underfoot(now.walk, now.avoid)
    totals(now.walk, now.saved.walk(), now.minutes)
    match ahead {
      some(:suggestion(suggestion)) => suggestion_totals(suggestion, now.avoid)
      some(:plan(plan)) => plan_totals(plan)
      none => {}
    }
  })
}

pub fn heading(title: Str) { ui.label(title, style: Style { bold: true, color: :cyan }) }

fn headings(left: Str, right: Str) {
  ui.row(() => {
    heading(left)
    ui.spacer()
    heading(right)
  })
}

// If they don't both fit, it's the name that's cut short.
fn fact(name: Str, value: Str) {
  ui.row(gap: 1, () => {
    ui.label(name, style: Style { dim: true }, width: :fill)
    ui.label(value)
  })
}

fn underfoot(walk: Walk, avoid: Avoid?) {
  reading = walk.world.reading(walk.spot(), walk.time())
  surface = walk.world.block.at(walk.spot()).surface() else panic("the dog is on the ground")
  ui.column(() => {
    heading("Underfoot at {daytime.format_seconds(walk.time())}")
    fact(
      "{surface.name} in {if reading.is_sunny { "sun" } else { "shade" }}",
      "heat {wording.heat_level(reading.heat)}",
    )
    if avoid is some(level) { fact("avoid", "{level} and hotter") }
  })
}

fn totals(walk: Walk, saved: Walk?, minutes: Minutes) {
  exposure = tally.exposure_of(walk.visits)
  water = tally.water_of(walk)
  meters = exposure.steps() * walk.world.block.square_meters
  ui.column(() => {
    headings("This walk", "aim {minutes} minutes")
    fact(
      exposure.steps().with_noun("step", "steps"),
      "{meters} m, {wording.duration(walk.time() - walk.start)}",
    )
    fact("sunny + shaded", "{exposure.sunny_steps} + {exposure.shaded_steps}")
    fact("exposed stretches", "{exposure.stretches.size}")
    fact("longest stretch", (exposure.stretches.max() else 0).with_noun("step", "steps"))
    fact("water stops", "{water.stops}")
    fact("longest dry", wording.duration(water.longest_dry_seconds))
    hottest_ground(walk)
    fact("heat load", wording.load(tally.load_of(walk)))
    if saved is some(route) {
      fact("saved route's load", wording.load(tally.load_of(route)))
    }
  })
}

fn hottest_ground(walk: Walk) {
  fact(
    "hottest ground",
    if walk.visits.max_by(visit => visit.reading.heat) is some(hottest) {
      "{wording.heat_level(hottest.reading.heat)} at {daytime.format(hottest.time)}"
    } else {
      "-"
    },
  )
}

fn plan_totals(plan: Walk) {
  ui.column(() => {
    headings("Plan", "home at {daytime.format(plan.time())}")
    fact(plan.visits.size.with_noun("step", "steps"), "load {wording.load(tally.load_of(plan))}")
    hottest_ground(plan)
  })
}

fn suggestion_totals(suggestion: Suggestion, avoid: Avoid?) {
  ui.column(() => {
    headings("Way {suggestion.goal.phrase}", "load")
    length_and_load("suggested", suggestion.way)
    length_and_load("shortest", suggestion.shortest)
    if avoid is not none {
      (suggested, shortest) =
        (tally.hot_steps_of(suggestion.way, avoid), tally.hot_steps_of(suggestion.shortest, avoid))
      fact("hot steps", "{suggested}, shortest {shortest}")
    }
  })
}

fn length_and_load(name: Str, way: Walk) {
  fact("{name} {way.visits.size.with_noun("step", "steps")}", wording.load(tally.load_of(way)))
}

const bars: [Str; 8] = ["▁", "▂", "▃", "▄", "▅", "▆", "▇", "█"]
const caption_width = 6

// A column for each of the latest moves: whether it was sunny, and how hot the ground was.
pub fn draw_strip(edit frame: Frame, visits: [Visit]) {
  shown = visits.last_items(max(frame.columns - caption_width, 0))
  frame.put(0, 0, if shown.size < visits.size { " sun …" } else { " sun" }, Style { dim: true })
  frame.put(0, 1, " heat", Style { dim: true })
  for index, visit in shown {
    mark = if visit.move is :pause { "p" } else if visit.reading.is_sunny { "*" } else { "░" }
    color: tui.Color = if visit.reading.is_sunny { :yellow } else { :blue }
    frame.put(caption_width + index, 0, mark, Style { color })
    bar = bars[visit.reading.heat * bars.size / 1001]
    frame.put(caption_width + index, 1, bar, Style {
      color: palette.of_heat(visit.reading.heat).color(),
    })
  }
}
