import ./daytime { TimeOfDay, hour, minute }
import ./testing/helpers { Ground, equinox, mixed_block, moves_of, walk_of, world_of }
import ./walk { Pace, World }
import ./wording

fn suggestion_for(walk: Walk, goal: Goal = :home) -> Suggestion {
  suggest(walk, goal) else panic("there's no way")
}

const street_and_trees: [Str; 3] = ["H####.", "T====T", "TTTTTT"]

test "at noon it goes the long way round, under the trees" {
  suggestion = suggestion_for(walk_of(world_of(street_and_trees, equinox()), 12 * hour, "EEEEE"))
  expect suggestion.shortest.moves() == moves_of("WWWWW")
    and suggestion.way.moves() == moves_of("SSWWWWWNN")
}

test "when no way is cooler, it takes the shortest" {
  suggestion = suggestion_for(walk_of(world_of(street_and_trees, equinox()), 3 * hour, "SSEEEEENN"))
  expect suggestion.way.moves() == moves_of("WWWWW")
}

test "it goes the long way round for even a little less heat" {
  suggestion =
    suggestion_for(walk_of(world_of(["H###.", ",===,", ",,,,,"], equinox()), 20 * hour, "EEEE"))
  expect suggestion.way.moves() == moves_of("SSWWWWNN")
}

test "it avoids asphalt that's shaded but still hot" {
  world = world_of(["H###.", ",===,", ",,,,,"], equinox())
  suggestion = suggestion_for(walk_of(world, 18 * hour + 10 * minute, "EEEE"))
  expect suggestion.shortest.visits.all(visit => not visit.reading.is_sunny)
  expect suggestion.way.moves() == moves_of("SSWWWWNN")
}

test "it judges each way at the time that the dog would get there" {
  // At an hour a step, the shadow swings from the west side to the east while the dog walks.
  world = world_of(["#H#", "#z#", "#z#", "#z#", "###"], equinox(), pace: 3600)
  from_south = Spot { x: 1, y: 4 }
  expect suggestion_for(Walk.new(world, from_south, 7 * hour)).way.moves()[0] is :west
  expect suggestion_for(Walk.new(world, from_south, 11 * hour)).way.moves()[0] is :east
}

test "at home the way is empty" {
  expect suggestion_for(walk_of(mixed_block(), 12 * hour, "NS")).way.visits.is_empty()
}

test "it finds water only if the dog can get to it" {
  expect suggestion_for(walk_of(world_of(["W..H.W"]), 0, ""), :water).way.moves() == moves_of("EE")
  expect suggest(walk_of(world_of([each("H..", "H=W")]), 0, ""), :water) is none
}

// Every way home that doesn't cross itself.
fn every_way_home(way: Walk) -> List<Walk> {
  if way.spot() == way.world.block.home { return [way] }
  var found = List<Walk>()
  for move in moves_of("NESW") {
    next = move.from(way.spot())
    if next == way.origin or way.visits.any(visit => visit.spot == next) { continue }
    var longer = way
    if longer.go(move) { found.append(every_way_home(longer)) }
  }

  found
}

// The steps and the load of each.
fn all_ways(way: Walk) -> List<(Int, Load)> {
  every_way_home(way).map(whole => (whole.visits.size, load_of(whole)))
}

fn wander(world: World, start: TimeOfDay, moves: [Move]) -> Walk {
  var walked = Walk.new(world, world.block.home, start)
  for move in moves { _ = walked.go(move) }
  walked
}

test "against every way home, the shortest is exact and the suggested one is within 2% of the best" {
  world = world_of(["H#.,", "#4#T", ",#_#"])
  start = each(0..48) * 30 * minute
  way = Walk.new(world, Spot { x: 3, y: 2 }, start)
  found = all_ways(way)
  suggestion = suggestion_for(way)
  expect (suggestion.shortest.visits.size, load_of(suggestion.shortest)) == found.min()
  expect load_of(suggestion.way) * 100 <= (found.map(each_way => each_way.1).min() else 0) * 102
}

// Leaves each square by the side that the dog first came in at, since it was last at home.
fn turning_back(out: Walk) -> Walk {
  home = out.world.block.home
  outing = out.visits[(out.visits.find_last_where(visit => visit.spot == home) else 0)..]
  var back = onward(out)
  while back.spot() != home {
    first = outing.first_where(visit => visit.spot == back.spot()) else panic("it has been there")
    _ = back.go(opposite(first.move))
  }

  back
}

test "there's always a way home, and it's no hotter than turning back" (
  moves: List<Move>,
  start: TimeOfDay,
) {
  out = wander(mixed_block(), start, moves)
  suggestion = suggestion_for(out)
  expect suggestion.way.spot() == out.world.block.home
  expect load_of(suggestion.way) <= load_of(turning_back(out))
  expect retrace(out, :home)?.moves() == turning_back(out).moves()
}

// The dog has waited in the far corner from home. After a long wait, or at a slow pace, it matters
// what time each square is judged at.
fn astray(between: Str, pace: Pace, start: TimeOfDay, pauses: Int) -> Walk {
  squares = "H{between}#"
  world = world_of([squares[..4], squares[4..8], squares[8..]], pace: pace)
  Walk.along(world, Spot { x: 3, y: 2 }, start, moves_of("P".repeat(pauses)))
}

fn onward(walk: Walk) -> Walk { Walk.new(walk.world, walk.spot(), walk.time()) }

// Carries on with the way that scores least so far, until one is home. Only the first way onto a
// square is carried on.
fn plain_way(walk: Walk, score: fn(Walk) -> (Int, Load)) -> Walk? {
  var ways: List<Walk> = [onward(walk)], reached = Set<Spot>()
  loop {
    way = ways.remove(try ways.find_min_by(way => (score(way), way.visits.size)))
    if way.spot() == walk.world.block.home { return way }
    if reached.has(way.spot()) { continue }
    reached.add(way.spot())
    for move in moves_of("NESW") {
      var longer = way
      if longer.go(move) { ways.push(longer) }
    }
  }
}

fn plain_cool_way(walk: Walk) -> Walk? { plain_way(walk, way => (0, load_of(way))) }

fn check_against_plain_searches(walk: Walk) {
  found = all_ways(onward(walk))
  suggestion = suggest(walk, :home)
  expect suggestion.map(ways => (ways.shortest.visits.size, load_of(ways.shortest))) == found.min()
  expect suggestion.map(ways => load_of(ways.way))
    == plain_cool_way(walk).map(way => min(load_of(way), found.min()?.1 else panic("no way")))
}

test "on any small block, the ways are those that plain searches find" (
  ground: [Ground; 10],
  pace: Pace,
  start: TimeOfDay,
) {
  between = ground.map(square => square.symbol).join("")
  check_against_plain_searches(astray(between, pace, start, pauses: each(0, 45)))
}

test "all day and after a long wait, the ways are those that plain searches find" {
  (between, start) = (each("####99####", "##,,9,,,,,"), each(8..=44) * 30 * minute)
  check_against_plain_searches(astray(between, each(10, 900, 3600), start, each(0, 90)))
}

test "it turns back if that's cooler than any way that the search finds" {
  // At an hour a step, the ground by the door cools while the dog retraces its steps.
  out = walk_of(world_of(["H#,#", "##,,", "#9#,"], equinox(), pace: 3600), 8 * hour, "EEESSW")
  expect suggestion_for(out).way.moves() == moves_of("ENNWWW")
  expect search(out, :home, :least_heat)?.moves() != moves_of("ENNWWW")
}

test "it doesn't pace up and down while the ground cools" {
  out = walk_of(world_of(["H##T", ",#9#"], equinox(), pace: 3600), 16 * hour, "SEW")
  expect suggestion_for(out).way.moves() == moves_of("N")
}

test "a way round that has more load than the shortest isn't suggested" {
  out = walk_of(world_of(["H#W", "..."], pace: 60), 15 * hour, "")
  expect search(out, :water, :fewest_hot_steps, 70)?.moves() == moves_of("SEEN")
  expect suggest(out, :water, 70)?.way.moves() == moves_of("EE")
}

test "if going round all of the hot ground has too much load, it goes round some" {
  // The coolest way crosses asphalt twice, and the second way round is long.
  rows = ["======....=", "=___==.==.=", "=_=_==.==.=", ",,#,,,,##,,", ",=========,", "H#########W"]
  out = walk_of(world_of(rows, pace: 60), 15 * hour, "")
  expect suggestion_for(out, :water).way.moves() == moves_of("NNEEEEEEEEEESS")
  suggestion = suggest(out, :water, 70) else panic("there's no way")
  expect suggestion.way.moves() == moves_of("NNENNEESSEEEEEEESS")
    and suggestion.has_hotter_way_round
}

// The hot steps by the screen's figures, and then the load.
fn plain_rank(way: Walk, avoid: Avoid) -> (Int, Load) {
  (way.visits.count(visit => wording.heat_level(visit.reading.heat) >= avoid), load_of(way))
}

test "against every way home with no more load than the shortest, it's the best" {
  world = world_of(["H#.,", "%,#T", ",#_#"])
  (start, avoid) = (each(8..=20) * hour, each(20, 40, 55, 70, 85))
  out = Walk.new(world, Spot { x: 3, y: 2 }, start)
  suggestion = suggest(out, :home, avoid) else panic("there's no way")
  ways = every_way_home(out)
  allowed = ways.filter(way => load_of(way) <= load_of(suggestion.shortest))
  best = allowed.map(way => plain_rank(way, avoid)).min() else panic("the shortest is allowed")
  expect plain_rank(suggestion.way, avoid) == best
  expect suggestion.has_hotter_way_round == ways.any(way => plain_rank(way, avoid).0 < best.0)
}

fn check_avoid_against_plain_searches(out: Walk, avoid: Avoid) {
  suggestion = suggest(out, :home, avoid)
  expect suggestion?.shortest == suggest(out, :home)?.shortest
  some(ways) = suggestion else return
  expect load_of(ways.way) <= load_of(ways.shortest)
  for other in [
    suggestion_for(out).way,
    plain_way(out, way => plain_rank(way, avoid)) else panic("no way"),
  ] {
    if load_of(other) <= load_of(ways.shortest) {
      expect plain_rank(ways.way, avoid) <= plain_rank(other, avoid)
    } else if plain_rank(other, avoid).0 < plain_rank(ways.way, avoid).0 {
      expect ways.has_hotter_way_round
    }
  }
}

test "on any small block, avoid gives a way that's as good as plain searches find" (
  ground: [Ground; 10],
  pace: Pace,
  start: TimeOfDay,
  avoid: Avoid,
) {
  out = astray(ground.map(square => square.symbol).join(""), pace, start, pauses: each(0, 45))
  check_avoid_against_plain_searches(out, avoid)
}

test "concrete all the way has fewer hot steps than grass and a crossing, but too much load" {
  check_avoid_against_plain_searches(astray("#,,.==,...", 10, 15 * hour, pauses: 0), 70)
}
