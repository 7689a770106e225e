import ./daytime { hour }
import ./testing/helpers { equinox, walk_of, world_of }

// At noon, a walk of this many steps on asphalt.
fn on_asphalt(steps: Int) -> Walk {
  walk_of(world_of(["H" + "#".repeat(steps)], equinox(), pace: 1), 12 * hour, "E".repeat(steps))
}

test "she's told a small saving of heat from none" {
  shortest = on_asphalt(200)
  expect heat_saved(Suggestion { goal: :home, way: shortest, shortest }, none)
    == "No way was found that's cooler than the shortest."
  expect heat_saved(Suggestion { goal: :home, way: on_asphalt(199), shortest }, none)
    == "This way has a little less heat than the shortest."
}
