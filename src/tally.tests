import ./daytime { hour }
import ./testing/helpers { equinox, walk_of, world_of }

// At this hour the sun is overhead, so only the trees are shaded.
fn at_noon(row: Str, letters: Str) -> Walk {
  walk_of(world_of([row], equinox()), 12 * hour, letters)
}

test "shade splits a route into exposed stretches" {
  exposure = exposure_of(at_noon("H..TT...T.", "EEEEEEEEE").visits)
  expect exposure == Exposure { sunny_steps: 6, shaded_steps: 3, stretches: [2, 3, 1] }
}

test "a pause adds heat, but no step, and doesn't split a stretch" {
  (brisk, slow) = (at_noon("H##", "EE"), at_noon("H##", "EPE"))
  expect exposure_of(slow.visits) == exposure_of(brisk.visits)
  expect load_of(slow) > 3 * load_of(brisk)
}

test "a walk that hasn't begun adds up to nothing" {
  walk = at_noon("H", "")
  expect exposure_of(walk.visits) == Exposure { sunny_steps: 0, shaded_steps: 0, stretches: [] }
  expect load_of(walk) == 0 and water_of(walk) == Water { stops: 0, longest_dry_seconds: 0 }
}

test "steps at night are shaded" {
  expect exposure_of(walk_of(world_of(["H.."]), 0, "EE").visits).shaded_steps == 2
}

test "water takes no heat off a walk" {
  expect load_of(at_noon("H#W#", "EEPE")) == load_of(at_noon("H#.#", "EEPE"))
}

test "a water stop ends a dry spell" {
  expect water_of(at_noon("H.W...", "EEPEEE")) == Water { stops: 1, longest_dry_seconds: 30 }
  expect water_of(at_noon("H.W...", "EEEEEWWW")) == Water { stops: 2, longest_dry_seconds: 60 }
  expect water_of(at_noon("H.W...", "EEEEE")) == Water { stops: 1, longest_dry_seconds: 30 }
}

test "the stretches are what's left when the route is cut at its shaded steps" (
  visits: List<Visit>,
) {
  steps = visits.filter(visit => visit.move is not :pause)
  marks = steps.map(visit => if visit.reading.is_sunny { "*" } else { " " }).join("")
  expect exposure_of(visits).stretches == marks.words().map(run => run.size)
}

test "a step is hot from the heat that the screen shows, rounded up" {
  // The screen shows these as 81, 80, 80 and 57.
  walk = walk_of(world_of(["H###W"], pace: 60), 15 * hour, "EEEE")
  (avoid, hot_steps) = each((1, 4), (57, 4), (58, 3), (80, 3), (81, 1), (82, 0), (100, 0))
  expect hot_steps_of(walk, avoid) == hot_steps and hot_steps_of(walk, none) == 0
}

test "a pause isn't a hot step, nor is the first square, but a step back onto it is" {
  expect hot_steps_of(at_noon("H#", "PP"), 1) == 0 and hot_steps_of(at_noon("H#", "EPW"), 1) == 2
}

test "ground that has had no daylight for hours is never hot" {
  expect hot_steps_of(walk_of(world_of(["H#"]), 3 * hour, "E"), 1) == 0
}
