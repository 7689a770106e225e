import ./daytime { TimeOfDay, day, hour, minute }
import ./testing/helpers { equinox, mixed_block, walk_of, world_of }

test "a step takes one pace, and a pause takes a minute" {
  walk = walk_of(world_of(["H.."]), 9 * hour, "EPPE")
  expect walk.visits.map(visit => visit.time - 9 * hour) == [10, 70, 130, 140]
  expect walk.spot() == Spot { x: 2, y: 0 }
}

test "a pause lets the shadow reach a square before the dog does" {
  // The wall's shadow reaches the asphalt at 12:19.
  world = world_of(["a#H"], equinox())
  start = 12 * hour + 17 * minute
  expect walk_of(world, start, "W").visits[0].reading.is_sunny
  expect not walk_of(world, start, "PPPW").visits[3].reading.is_sunny
}

test "buildings, fences and the map's edge stop the dog, and take no time" {
  var walk = walk_of(world_of([" 1", "=H"]), 0, "")
  expect not walk.go(each(:north, :east, :south, :west))
  expect walk.time() == 0 and walk.visits.is_empty()
}

test "a route stops at its first blocked move" {
  expect walk_of(world_of(["H.1."]), 0, "EEW").moves() == [:east]
}

test "a walk carries on past midnight" {
  expect walk_of(world_of(["H."]), day - 5, "E").time() == day + 5
}

test "undo takes back one move and its time" {
  var walk = walk_of(world_of(["H."]), 0, "EP")
  walk.undo()
  expect walk.time() == 10
  walk.undo()
  walk.undo()
  expect walk.time() == 0 and walk.spot() == Spot { x: 0, y: 0 }
}

test "each visit is at the start, plus every step and pause so far" (
  moves: List<Move>,
  start: TimeOfDay,
) {
  world = mixed_block()
  var walk = Walk.new(world, world.block.home, start), steps = 0, pauses = 0
  for move in moves {
    if not walk.go(move) { continue }
    if move is :pause { pauses += 1 } else { steps += 1 }
    time = start + steps * 10 + pauses * 60
    sky = Sky.at(world.block, world.almanac, time)
    visit = walk.visits[steps + pauses - 1]
    expect visit.time == time and visit.reading.heat == sky.heat(world.block, walk.spot())
    expect visit.reading.is_sunny == sky.is_sunny(world.block, walk.spot())
  }
}

test "a walk under another sun is what walking its moves then would give" (
  moves: List<Move>,
  almanac: Almanac,
  start: TimeOfDay,
) {
  first = Walk.along(mixed_block(), mixed_block().block.home, 9 * hour, moves)
  afresh = Walk.along(World { ..mixed_block(), almanac }, first.origin, start, first.moves())
  expect first.again(almanac, start).visits == afresh.visits
}
