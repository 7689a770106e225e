// What the screen shows of a plan, and what the keys do to it.
import ./sketch
import ./testing/screens { left, right, shows, shows_wrapped, squeezed, up }
import ./testing/sketches { lane, tower }
import ./view { screen_after }

fn lane_for(minutes: Int) -> Text { "{lane}minutes: {minutes}" }

test "l shows a plan beside the map, and it's no part of the tally" {
  screen = screen_after("l", lane_for(5))
  expect shows(screen, "Plan home at 15:06") and shows(screen, "6 steps load 146")
  expect shows(screen, "hottest ground 57 at 15:06") and not shows(screen, "short")
  expect screen.contains("→ ⇐ ⇐ 🐕") and shows(screen, "The next step is west.")
  expect shows(screen, "0 steps 0 m, 0s") and shows(screen, "heat load 0")
  expect shows(screen_after("ls", lane_for(5)), "Walk a route first")
}

test "she's told that a plan is short, whatever other news there is" {
  screen = screen_after("l)))" + each("", up, "c", "v"), lane_for(5))
  expect shows(screen, "6 steps load 146") and shows_wrapped(screen, "is 14 minutes short.")
  expect shows(screen_after(" lq", lane_for(20)), "is 13 minutes short. This walk isn't saved.")
}

test "a square that's left twice has a double arrow, and a new start plans afresh" {
  map = tower + "minutes: 8\nstart: 09:00"
  morning = screen_after("l", map)
  expect morning.contains("⇑ 🐕") and shows(morning, "8 steps load 137")
  afternoon = screen_after("l>>>>>>>", map)
  expect afternoon.contains("🐕⇑") and shows(afternoon, "8 steps load 175")
  expect not shows(screen_after("l>>>>>>>t", map), "Plan")
}

test "Enter walks the plan and puts it away, and u takes all of it back" {
  walked = screen_after(right + " l\r", lane_for(8))
  expect shows(walked, "8 steps 40 m, 9m 00s") and shows(walked, "heat load 361")
  expect walked == screen_after(right + " " + left.repeat(4) + right.repeat(3), lane_for(8))
  expect screen_after(right + " l\ru", lane_for(8)) == screen_after(right + " ", lane_for(8))
  expect screen_after(right + " l\ruu", lane_for(8)) == screen_after(right, lane_for(8))
}

test "steps that follow the plan leave the rest of it, and the last puts it away" {
  // Planned afresh from the lane's end, it would be time to go home.
  expect shows(screen_after("l" + left.repeat(3), lane_for(5)), "Plan home at 15:06")
  steps = left.repeat(3) + right.repeat(3)
  expect screen_after("l" + steps, lane_for(each(5, 20))).replace("aim 20", " aim 5")
    == screen_after(steps, lane_for(5))
  expect shows(screen_after("l" + left.repeat(3), lane_for(20)), "is 14 minutes short.")
}

test "any other change plans afresh" {
  change = each(right, " ", "u", "n", "o", ".", "}", "+", "(", ")", "c" + up + "\r")
  map = lane_for(11) + "\nroute: W"
  expect screen_after(right + "l" + change, map) == screen_after(right + change + "l", map)
}

test "Esc, l and t put a plan away, h and w replace it, and l replaces them" {
  (keys, same) =
    each(("l\x1b", ""), ("ll", ""), ("lt ", ""), ("lh", "h"), ("lw", "w"), ("hl", "l"), ("wl", "l"))
  map = lane_for(8).replace("###", each("###", "###W"))
  expect screen_after(right + keys, map) == screen_after(right + same, map)
}

test "when it's time to go home, she gets what h gives" {
  out = right.repeat(3)
  (told, by_h) = (screen_after(out + "l", lane_for(6)), screen_after(out + "h", lane_for(6)))
  expect shows(told, "suggested 3 steps") and shows(by_h, "No way was found")
  expect squeezed(told).replace("It's time to go home. ", "") == squeezed(by_h)
  expect shows(told, "It's time to go home.") and screen_after("l" + out, lane_for(6)) == told

  home = screen_after(out + "l\rl", lane_for(6))
  expect shows(home, "Your 6 minutes are up. You're home.") and not shows(home, "Plan")
}

test "she's told why there's no plan" {
  expect shows(screen_after("l", "H=."), "There's no walk to take")
  quick = sketch.sample.replace("pace: 10", "pace: 1")
  expect shows(screen_after("l", quick), "The plan would be over 1,000 steps.")
}

test "the longest plan and its warning fit the screen, along with a saved route and news" {
  road = "latitude: 34\npace: 7\nminutes: 116\nroute: E\nH" + "#".repeat(50)
  screen = screen_after("l" + up, road)
  expect shows(screen, "saved route's load") and shows(screen, "Your sketch ends there.")
  expect screen.count("hottest ground") == 2 and not screen.contains("…")
  expect shows_wrapped(screen, "104 minutes 20 seconds short.")
}

test "she's told of a plan's hot steps, and of those on the way when it's time to go home" {
  map = lane_for(5) + "\navoid: 50"
  screen = screen_after("l", map)
  expect screen.contains("→ ⇐ ⇐ 🐕") and shows(screen, "6 steps load 146")
  expect shows(screen, "The plan has 1 hot step.")
  expect shows_wrapped(screen_after("l)", map), "is 4 minutes short. The plan has 1 hot step.")
  expect shows(
    screen_after("l)\x1b" + "(" + right.repeat(3) + "l", map),
    "It's time to go home. The way has 3 hot steps.",
  )
  expect not screen_after("l", lane_for(5) + "\navoid: 58").contains("hot step")
}

test "a plan's hot steps fit the screen, along with its shortfall, a saved route and news" {
  road = "latitude: 34\npace: 7\nminutes: 116\navoid: 1\nroute: E\nH" + "#".repeat(50)
  screen = screen_after("l" + up, road)
  expect shows(screen, "saved route's load") and shows(screen, "Your sketch ends there.")
  expect screen.count("hottest ground") == 2 and not screen.contains("…")
  expect shows_wrapped(screen, "104 minutes 20 seconds short. The plan has 100 hot steps.")
}
