import random
import ./daytime { TimeOfDay, hour }
import ./sketch
import ./sun { Almanac }
import ./tally { Load }
import ./testing/helpers { Ground, app_of, moves_of, walk_of, walk_on, world_of }
import ./testing/sketches { lane, tower }
import ./walk { Pace, World }
import ./wording

fn reach_of(walk: Walk, length: Int) -> Reach {
  block = walk.world.block
  Reach {
    from_dog: steps_from(walk.spot(), block, length),
    from_home: steps_from(block.home, block, length),
  }
}

// The plan that a map with many junctions would get, however few this one has.
fn by_halves_and_detours(walk: Walk, length: Int) -> Walk {
  heuristic_plan(walk, length, reach_of(walk, length))
}

test "five steps can't end at home, so the plan has six" {
  plan = plan_rest(walk_on(lane, 15 * hour, ""), 5)
  expect plan.moves() == moves_of("WWWEEE") and wording.load(load_of(plan)) == "146"
}

test "if the full length doesn't fit, the plan is the coolest of the longest" {
  (walk, minutes) = (walk_on(lane, 15 * hour, ""), each(7, 20, 120))
  plan = plan_rest(walk, minutes)
  expect plan.moves() == moves_of("WWWEEE")
  expect shortfall(plan, walk, minutes) == (minutes - 6) * 60 and shortfall(plan, walk, 6) is none
}

test "pauses count toward the minutes, and a plan may pass home" {
  expect plan_rest(walk_on(lane, 15 * hour, "EP"), 8).moves() == moves_of("WWWWEEE")
}

test "the plan keeps to the tower's shady side" {
  (start, letters, load) = each((9, "WNNNSSSE", "137"), (16, "ENNNSSSW", "175"))
  plan = plan_rest(walk_on(tower, start * hour, ""), 8)
  expect plan.moves() == moves_of(letters) and wording.load(load_of(plan)) == load
}

test "ten minutes on the sample have a load of 255 at most" {
  plan = plan_rest(app_of(sketch.sample).now.walk, 10)
  expect plan.visits.size == 60 and load_of(plan) <= 255 * 600
}

test "twenty minutes on the sample have a load of 445 at most" {
  plan = plan_rest(app_of(sketch.sample).now.walk, 20)
  expect plan.visits.size == 120 and load_of(plan) <= 445 * 600
}

test "a plan turns round in a yard at each end of a lane, without turning straight back" {
  yards = world_of(["..=====..", "....H....", "=======.."], pace: 60)
  walk = walk_of(yards, 15 * hour, "")
  expect plan_rest(walk, 24).visits.size == 24 and by_halves_and_detours(walk, 24).visits.size == 24
}

test "a plan goes twice round a block, which no plain walk does" {
  ring = world_of(["H...", ".99.", "...."], pace: 60)
  (walk, minutes) = (walk_of(ring, 15 * hour, ""), each(20, 30))
  expect plan_rest(walk, minutes).visits.size == 20
    and by_halves_and_detours(walk, minutes).visits.size == 20
}

// Blocks of two storeys in a row, with a street round each. Home is the top row's fourth square.
fn blocks(count: Size, width: Size, depth: Size) -> World {
  street = ".".repeat(count * (width + 1) + 1)
  between = ".{"2".repeat(width)}".repeat(count) + "."
  rows = ["...H{street[4..]}"] + List.filled(depth, between) + [street]
  world_of(rows.map(row => row[..]))
}

test "round two blocks, a plan has the full length for up to twice round the outside" {
  (minutes, steps, short) = each((20, 120, 0), (25, 150, 0), (30, 180, 0), (35, 180, 300))
  walk = walk_of(blocks(2, 16, 10), 15 * hour, "")
  plan = plan_rest(walk, minutes)
  expect plan.visits.size == steps and (shortfall(plan, walk, minutes) else 0) == short
}

test "round three blocks, the longest plan has 148 steps" {
  (minutes, short) = each((25, 20), (30, 320))
  walk = walk_of(blocks(3, 9, 6), 15 * hour, "")
  plan = plan_rest(walk, minutes)
  expect plan.visits.size == 148 and shortfall(plan, walk, minutes) == short
}

test "junctions that are too far away to use don't count toward the eight" {
  far_yard = world_of(
    [
      "...H" + ".".repeat(41),
      ".2222.2222.2222." + "=".repeat(21) + ".".repeat(8),
      ".2222.2222.2222.",
      ".".repeat(16),
    ].map(row => row[..])
  )
  walk = walk_of(far_yard, 15 * hour, "")
  plan = plan_rest(walk, 10)
  expect plan.visits.size == 60 and wording.load(load_of(plan)) == "489"
  expect wording.load(load_of(by_halves_and_detours(walk, 60))) == "513"
  check_against_every_walk(walk, 10)
}

test "a plan crosses asphalt to wander in a park" {
  world = world_of([",,,,=======", ",,,,###H###", ",,,,======="], pace: 60)
  walk = walk_of(world, 13 * hour, "")
  plan = each(plan_rest(walk, 24), by_halves_and_detours(walk, 24))
  expect plan.visits.count(visit => world.block.at(visit.spot) == :open(:grass)) == 17
}

test "detours that only seem cooler by their estimate aren't taken" {
  world = world_of(["####H9", "9####,", "#####,", "#9#9##", "####,9", "#,##,,"], pace: 450)
  walk = walk_of(world, 6 * hour, "")
  plan = plan_rest(walk, 120)
  expect plan.visits.size == 16 and plan.time() == 8 * hour and wording.load(load_of(plan)) == "787"
  check_against_model(walk, 120)

  // If a change to heat makes these detours cooler, this test needs a map on which they aren't.
  path = halves.joined_path(walk, 16, reach_of(walk, 16)) else panic("there's a walk")
  with_detours = walk_of_path(detours.improved(path, walk, 16), walk)
  expect with_detours.visits.size == 16 and wording.load(load_of(with_detours)) == "813"
}

test "between two streets, a plan is no hotter than it was before its detours" {
  world = world_of(["#########", "9999H9999", "#########"], pace: 400)
  walk = walk_of(world, each(16..=18) * hour / 2, "")
  path = halves.joined_path(walk, 18, reach_of(walk, 18)) else panic("there's a walk")
  (plan, first) =
    (each(plan_rest(walk, 120), by_halves_and_detours(walk, 18)), walk_of_path(path, walk))
  expect plan.visits.size == first.visits.size and load_of(plan) <= load_of(first)
}

test "it's time to go home once the shortest way would use up the minutes" {
  expect plan_rest(
    walk_on(lane, 15 * hour, each("EEE", "EEEP", "EEEWWW", "PPPPPPP")),
    6,
  ) fails :time_to_go_home
  expect plan_rest(walk_on(lane, 15 * hour, "EEE"), 7).moves() == moves_of("WWWWE")
}

test "it's time to go home even if that's over 1,000 steps" {
  road = world_of(["H" + ".".repeat(1100)], pace: 1)
  expect plan_rest(Walk.new(road, Spot { x: 1100, y: 0 }, 0), 18) fails :time_to_go_home
  expect plan_rest(Walk.new(road, Spot { x: 1100, y: 0 }, 0), 19) fails :too_long
}

test "a plan can have 1,000 steps, and no more" {
  road = world_of(["H" + ".".repeat(600)], pace: 1)
  expect plan_rest(walk_of(road, 0, "EW".repeat(10)), 17).visits.size == 1000
  expect plan_rest(walk_of(road, 0, "EW".repeat(9) + "E"), 17) fails :too_long
}

expect plan_rest(walk_of(world_of(["H=."]), 0, ""), 20) fails :no_walk

test "the check refuses a walk that breaks any one rule" {
  yard = world_of(["H..", "..."])
  expect keeps_the_rules(walk_of(yard, 0, each("EW", "ESWNESWN", "ESWNEW")), 61)
  expect not keeps_the_rules(walk_of(yard, 0, each("", "E", "EPW", "EWEW", "EESWNESWNW")), 120)
  expect not keeps_the_rules(walk_of(yard, 0, "ESWN"), 20)
}

// What follows is a slow model, written from the rules of a plan in README.md and NOTES.md.

// The squares that the dog can be on after exactly this many steps.
fn squares_after(steps: Int, from: Spot, world: World) -> Set<Spot> {
  var squares = Set.of([from])
  for _ in 0..steps {
    next = squares.keys().flat_map(spot => moves_of("NESW").map(move => move.from(spot)))
    squares = Set.of(next.filter(spot => world.block.is_walkable(spot)))
  }

  squares
}

fn fewest_steps(from: Spot, to: Spot, world: World) -> Int {
  var steps = 0
  while not squares_after(steps, from, world).has(to) { steps += 1 }
  steps
}

// Every way of carrying this one on to the square in so many steps.
fn ways_to(end: Spot, steps: Int, way: Walk) -> List<Walk> {
  if not squares_after(steps, way.spot(), way.world).has(end) { return [] }
  if steps == 0 { return [way] }
  moves_of("NESW").flat_map(move => {
    var longer = way
    if longer.go(move) { ways_to(end, steps - 1, longer) } else { List<Walk>() }
  })
}

fn plain_loads(walk: Walk, length: Int) -> List<Load> {
  (world, home) = (walk.world, walk.world.block.home)
  var loads = List<Load>()
  for steps_out in 0..=min(length, world.block.columns * world.block.rows) {
    for turn in squares_after(steps_out, walk.spot(), world) {
      if fewest_steps(walk.spot(), turn, world) != steps_out { continue }
      if fewest_steps(turn, home, world) != length - steps_out { continue }
      for out in ways_to(turn, steps_out, Walk.new(world, walk.spot(), walk.time())) {
        loads.append(ways_to(home, length - steps_out, out).map(way => load_of(way)))
      }
    }
  }

  loads
}

fn paces(plan: Walk) -> Bool {
  var times = Map<Spot, Int>()
  for visit in plan.visits { times.increment(visit.spot) }
  spots = [plan.origin] + plan.visits.map(visit => visit.spot)
  turns = List.filled_by(spots.size - 2, at => spots[at] == spots[at + 2])
  times.any((_, count) => count > 2) or turns.count(is_turn => is_turn) > 1
}

fn check_against_model(walk: Walk, minutes: Minutes) {
  (world, home) = (walk.world, walk.world.block.home)
  var length = 0
  while walk.time() + length * world.pace - walk.start < minutes * 60 { length += 1 }
  if fewest_steps(walk.spot(), home, world) >= length {
    expect plan_rest(walk, minutes) fails :time_to_go_home
    return
  }

  if squares_after(1, walk.spot(), world).is_empty() {
    expect plan_rest(walk, minutes) fails :no_walk
    return
  }

  if not squares_after(length, walk.spot(), world).has(home) { length += 1 }

  // Few of these maps have enough junctions to get the second kind by themselves.
  plans = [plan_rest(walk, minutes), by_halves_and_detours(walk, length)]
  for plan in plans {
    expect plan.origin == walk.spot() and plan.start == walk.time() and plan.spot() == home
    expect not plan.moves().has(:pause) and not paces(plan) and plan.visits.size <= length
    expect (shortfall(plan, walk, minutes) is none) == (plan.visits.size == length)
  }

  if plain_loads(walk, length).min() is some(coolest_plain) {
    expect plans.all(plan => plan.visits.size == length and load_of(plan) <= coolest_plain)

    // That holds however many wandering trails a large map crowds out.
    for wanderers in [0, length] {
      path = halves.joined_path(walk, length, reach_of(walk, length), wanderers)
        else panic("there's a plain walk")
      crowded = walk_of_path(path, walk)
      expect crowded.visits.size == length and load_of(crowded) <= coolest_plain
    }
  }
}

type Square = Int where 0 <= it < 20
type Moves = List<Move> where it.size <= 6

// At these paces the shadows move a long way between the first step and the last.
type SlowPace = Int where 240 <= it <= 1200

test "on any small block, a plan keeps the rules and is no hotter than any plain walk" (
  ground: [Ground; 20],
  home: Square,
  moves: Moves,
  pace: SlowPace,
  minutes: Minutes,
) {
  squares = List.filled_by(20, at => if at == home { "H" } else { ground[at].symbol }).join("")
  world = world_of(List.filled_by(4, row => squares[row * 5..row * 5 + 5]), pace: pace)
  var walk = walk_of(world, each(8, 11, 16) * hour, "")
  for move in moves { _ = walk.go(move) }
  check_against_model(walk, minutes)
}

test "all day, from home and away, a plan is no hotter than any plain walk" {
  world = world_of(["#,#.T", "#9H9#", "#.#_#", ",#4##"], pace: 600)
  walk = walk_of(world, each(3..=11) * 2 * hour, each("", "NP", "SEE"))
  check_against_model(walk, each(5, 45, 80, 100, 120))
}

test "at any pace, date and start, a plan keeps the rules" (
  pace: Pace,
  when: Almanac,
  start: TimeOfDay,
) {
  check_against_model(walk_of(world_of(["H#,", "T9#", "..."], when, pace), start, "P"), 16)
}

// The most steps, up to `length`, of any way home that carries this one on and doesn't pace.
fn longest_home(spots: [Spot], length: Int, world: World) -> Int {
  turns = List.filled_by(max(spots.size - 2, 0), at => spots[at] == spots[at + 2])
  here = spots[spots.size - 1]
  if spots[1..].count(spot => spot == here) > 2 or turns.count(is_turn => is_turn) > 1 { return 0 }
  var longest = if here == world.block.home { spots.size - 1 } else { 0 }
  for move in moves_of("NESW") {
    if spots.size <= length and longest < length and world.block.is_walkable(move.from(here)) {
      longest = max(longest, longest_home(spots + [move.from(here)], length, world))
    }
  }

  longest
}

test "on every map of three by three, a plan of up to 12 steps is as long as any walk can be" {
  (fences, home) = (each(0..512), each(0, 1, 4))
  if (fences >> home) % 2 == 1 { return }
  squares = List
    .filled_by(9, at => {
      if at == home { "H" } else if (fences >> at) % 2 == 1 { "=" } else { "." }
    })
    .join("")

  world = world_of(List.filled_by(3, row => squares[row * 3..row * 3 + 3]), pace: 60)
  walk = walk_of(world, 15 * hour, "")
  steps = plan_rest(walk, 12).visits.size catch :no_walk { 0 }
  expect steps == longest_home([world.block.home], 12, world)
  if steps > 0 { expect by_halves_and_detours(walk, 12).visits.size == steps }
}

// Tries every walk on from the dog's, a square at a time.
type Trial {
  walk: Walk,
  length: Int,
  times_on: Map<Spot, Int> = Map(),
  heats: Map<(Spot, Int), Int> = Map(),
  // The steps and the load of the coolest of the longest that end at home.
  best: (Int, Load) = (0, 0),
}

fn Trial.go_on(edit self, here: Spot, behind: Spot, steps: Int, turns: Int, load: Load) {
  (world, time) = (@walk.world, @walk.time() + (steps + 1) * @walk.world.pace)
  if here == world.block.home and (-steps, load) < (-@best.0, @best.1) { @best = (steps, load) }
  if steps == @length { return }
  for spot in here.neighbors() {
    all_turns = turns + if spot == behind { 1 } else { 0 }
    if not world.block.is_walkable(spot) or @times_on.get(spot) == 2 or all_turns > 1 { continue }
    heat = @heats.get_or_insert_by((spot, steps), () => world.reading(spot, time).heat)
    @times_on.increment(spot)
    @go_on(spot, here, steps + 1, all_turns, load + heat * world.pace)
    @times_on[spot] -= 1
  }
}

fn check_against_every_walk(walk: Walk, minutes: Minutes) {
  plan = plan_rest(walk, minutes) catch _ { return check_against_model(walk, minutes) }
  var length = (walk.start + minutes * 60 - walk.time()).ceil_div(walk.world.pace)
  if not squares_after(length, walk.spot(), walk.world).has(walk.origin) { length += 1 }
  var trial = Trial { walk, length }
  trial.go_on(walk.spot(), walk.spot(), 0, 0, 0)
  expect (plan.visits.size, load_of(plan)) == trial.best
}

// Up to four streets cross three others, so there are at most eight junctions. Fences cut some into
// dead ends. Returns a walk that has strayed from a home on any of them.
fn stray_on_streets(edit rng: random.Rng) -> Walk {
  var is_street: [List<Bool>; 2] = [[true], [true]]
  for side, count in [1 + rng.below(3), 1 + rng.below(2)] {
    for _ in 0..count {
      is_street[side].append(List.filled(1 + rng.below(4), false) + [true])
    }
  }

  var squares = Map<Spot, Str>()
  for y, is_row in is_street[1] {
    for x, is_column in is_street[0] {
      if is_row or is_column { squares[Spot { x, y }] = ["#", ".", ",", "T"][rng.below(4)] }
    }
  }

  streets = squares.keys()
  for _ in 0..rng.below(4) { squares[streets[rng.below(streets.size)]] = "=" }
  squares[streets[rng.below(streets.size)]] = "H"
  rows = List.filled_by(is_street[1].size, y => {
    List.filled_by(is_street[0].size, x => squares.get(Spot { x, y }) else "4").join("")
  })

  var walk = walk_of(world_of(rows.map(row => row[..]), pace: 60), (7 + rng.below(12)) * hour, "")
  for _ in 0..rng.below(12) { _ = walk.go(Move.all[rng.below(5)]) }
  walk
}

test "on any streets with up to eight junctions, a plan is the coolest of the longest" (seed: u32) {
  var rng = random.new(seed)
  check_against_every_walk(stray_on_streets(edit rng), Minutes(5 + rng.below(116)))
}

test "among eight junctions that are close together, a plan is the coolest of the longest walks" {
  rows: List<Str> = each(["H#,.", "T,#.", ".#,,"], ["=,#,=", "H#.T,", ",4#4.", "#,.#_", "=T==="])
  walk = walk_of(world_of(rows, pace: 300), 14 * hour, each("", "E", "ESP"))
  check_against_every_walk(walk, each(30, 85, 120))
}
