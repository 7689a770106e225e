import io
import ./daytime { hour }
import ./main { serve }
import ./testing/helpers { equinox, walk_of, world_of }
import ./testing/screens { down, shows, shows_wrapped, up }
import ./testing/sitting { Sitting, map_file }
import ./testing/sketches { grove, sidewalk }

// At noon, a walk of this many steps on asphalt.
fn on_asphalt(steps: Int) -> Walk {
  walk_of(world_of(["H" + "#".repeat(steps)], equinox(), pace: 1), 12 * hour, "E".repeat(steps))
}

test "she's told a small saving of heat from none" {
  shortest = on_asphalt(200)
  expect heat_saved(Suggestion { goal: :home, way: shortest, shortest }, none)
    == "No way was found that's cooler than the shortest."
  expect heat_saved(Suggestion { goal: :home, way: on_asphalt(199), shortest }, none)
    == "This way has a little less heat than the shortest."
}

test "each piece of news reaches the screen, whatever else there is to tell" with sitting {
  (has_latitude, blocks_route) = (each(true, false), each(true, false))
  (blocks_walk, has_water) = (each(true, false), each(true, false))
  edited = """
    {if has_latitude { "latitude: 34" } else { "" }}
    H{if blocks_route { "3" } else { "." }}
    {if blocks_walk { "3" } else { "." }}.
    .{if has_water { "W" } else { "." }}
    route: E
    """
  var opened = Sitting(edited)
  at_start = opened.press("")
  expect shows_wrapped(at_start, "so this is 40°N.") == not has_latitude
  expect shows_wrapped(at_start, "The saved route is blocked at move 1") == blocks_route

  var she = Sitting("latitude: 34\nH.\n..\n.W\nroute: E")
  io.save(map_file, edited)
  after_r = she.press("{down}wr")
  expect shows_wrapped(after_r, "blocks your walk at move 1, so it stops there.") == blocks_walk
  expect shows_wrapped(after_r, "blocked at move 1 on this map, so it's left out.") == blocks_route
  expect shows_wrapped(after_r, "There's no way to water from here.")
    == (not has_water or (blocks_walk and blocks_route))
}

test "the longest refusal fits the screen, along with a suggestion's warnings" with sitting {
  var she = Sitting(grove + "route: N")
  io.save(map_file, grove.replace("34", "35") + "..\nroute: S")
  shown = she.press("w{up}s")
  expect shows_wrapped(shown, "map, latitude and route have changed. Press r to read it first.")
  expect shows_wrapped(shown, "This way has more heat than the shortest.")
  expect shows(shown, "saved route's load") and shows(shown, "hot steps 0, shortest 1")
}

test "a long file name doesn't push the reason for a failure off the screen" with sitting {
  name = "block".repeat(each(1..=20))
  var she = Sitting(sidewalk)
  io.remove(map_file)
  serve(edit she.app, each(:save, :reload), "./{name}.txt")
  expect shows_wrapped(she.press(""), "no such file or folder")
}
