import ./daytime { hour }
import ./helpers { equinox, walk_of, world_of }

// At noon, a walk of this many steps on asphalt.
fn on_asphalt(steps: Int) -> Walk {
  walk_of(world_of(["H" + "#".repeat(steps)], equinox(), pace: 1), 12 * hour, "E".repeat(steps))
}

test "the verdict tells a small saving from none" {
  shortest = on_asphalt(200)
  expect verdict(Suggestion { goal: :home, way: shortest, shortest })
    == "No way was found that's cooler than the shortest."
  expect verdict(Suggestion { goal: :home, way: on_asphalt(199), shortest })
    == "This way has a little less heat than the shortest."
}
