// Why the search is right.
//
// The first half shows that each arrival can be traced back to the dog, and that walking its moves
// gives the load that the search added up. The second shows that no way is shorter than the first
// to reach the goal, since it would have to pass an arrival that's still waiting.
part of way

spec fn is_step_on(next: Arrival, before: Arrival, walk: Walk) -> Bool {
  next.move is not :pause
    and leads(next.move, before.spot, next.spot)
    and walk.world.block.is_walkable(next.spot)
    and next.steps == before.steps + 1
    and next.moves == before.moves + [next.move]
    and heat_of_step(walk, next.spot, next.steps) is some(heat)
    and next.load == before.load + heat * walk.world.pace
}

// It's where the dog stands, or one step on from a square that has been reached.
spec fn is_traced(arrival: Arrival, reached: Map<Spot, Entry>, walk: Walk) -> Bool {
  arrival.moves.size == arrival.steps
    and if arrival.steps == 0 {
      arrival.spot == walk.spot() and arrival.load == 0
    } else {
      reached.get(arrival.from) is some(before) and is_step_on(arrival, before.arrival, walk)
    }
}

// Each square that has been reached can be traced back.
spec fn is_tree(reached: Map<Spot, Entry>, walk: Walk) -> Bool {
  every spot, entry in reached {
    entry.arrival.spot == spot
      and entry.arrival.move == entry.move
      and is_traced(entry.arrival, reached, walk)
  }
}

spec fn starts_on(way: Walk, walk: Walk) -> Bool {
  identical(way.world, walk.world) and way.origin == walk.spot() and way.start == walk.time()
}

// After this many of its moves, the way is on this square at this time.
spec fn spot_after(way: Walk, count: Int) -> Spot {
  if 0 < count <= way.visits.size { way.visits[count - 1].spot } else { way.origin }
}

spec fn time_after(way: Walk, count: Int) -> Int {
  if 0 < count <= way.visits.size { way.visits[count - 1].time } else { way.start }
}

spec fn load_after(way: Walk, count: Int) -> Int {
  require 0 <= count <= way.visits.size

  way.visits[..count].sum(
    visit => visit.reading.heat * if visit.move is :pause { 60 } else { way.world.pace }
  )
}

proof fn step_is_judged_alike(way: Walk, walk: Walk, i: Size) {
  require starts_on(way, walk) and i < way.visits.size
  require way.visits[i].move is not :pause and time_after(way, i) == way.start + i * way.world.pace
  claim time_after(way, i + 1) == way.start + (i + 1) * way.world.pace
  claim heat_of_step(walk, way.visits[i].spot, i + 1) is some(heat)
    and load_after(way, i + 1) == load_after(way, i) + heat * way.world.pace
}

spec fn was_reached_in(steps: Int, spot: Spot, reached: Map<Spot, Entry>) -> Bool {
  reached.get(spot) is some(entry) and entry.arrival.steps == steps
}

// A square is only reached in one number of steps, so no two of the way's squares are the same.
proof fn visits_each_once(way: Walk, reached: Map<Spot, Entry>) {
  require every count in 0..=way.visits.size {
    was_reached_in(count, spot_after(way, count), reached)
  }

  claim never_doubles_back(way)

  prove was_reached_in(0, way.origin, reached)
}

// `way` is what Walk.along makes of moves that begin with the arrival's.
proof fn walks_as_traced(
  arrival: Arrival,
  reached: Map<Spot, Entry>,
  walk: Walk,
  way: Walk,
  moves: [Move],
) {
  require is_tree(reached, walk) and is_traced(arrival, reached, walk)
  require arrival.moves.is_prefix_of(moves)
  require starts_on(way, walk) and way.visits.size <= moves.size
  require every i, visit in way.visits { visit.move == moves[i] }
  require if moves.get(way.visits.size) is some(next) {
    every spot: Spot {
      if leads(next, way.spot(), spot) { not walk.world.block.is_walkable(spot) }
    }
  }

  claim arrival.steps <= way.visits.size
  claim spot_after(way, arrival.steps) == arrival.spot
  claim time_after(way, arrival.steps) == way.start + arrival.steps * way.world.pace
  claim load_after(way, arrival.steps) == arrival.load
  claim every count in 0..arrival.steps { was_reached_in(count, spot_after(way, count), reached) }

  decreases arrival.steps

  if arrival.steps > 0 and reached.get(arrival.from) is some(before) {
    walks_as_traced(before.arrival, reached, walk, way, moves)
    step_is_judged_alike(way, walk, arrival.steps - 1)
  }
}

spec fn is_no_later(a: Arrival, b: Arrival) -> Bool {
  a.steps < b.steps or (a.steps == b.steps and a.load <= b.load)
}

spec fn is_among(arrival: Arrival, waiting: [Arrival]) -> Bool {
  any other in waiting {
    other.spot == arrival.spot and other.steps == arrival.steps and other.load == arrival.load
  }
}

// The arrival is at this square, and is as good as stepping there from `before`.
spec fn matches_step(arrival: Arrival, spot: Spot, before: Arrival, walk: Walk) -> Bool {
  arrival.spot == spot
    and (arrival.steps <= before.steps
      or (arrival.steps == before.steps + 1
        and heat_of_step(walk, spot, arrival.steps) is some(heat)
        and arrival.load <= before.load + heat * walk.world.pace))
}

spec fn is_covered(
  spot: Spot,
  before: Arrival,
  waiting: [Arrival],
  reached: Map<Spot, Entry>,
  walk: Walk,
) -> Bool {
  (reached.get(spot) is some(entry) and matches_step(entry.arrival, spot, before, walk))
    or any arrival in waiting { matches_step(arrival, spot, before, walk) }
}

spec fn has_tried(
  move: Move,
  here: Arrival,
  waiting: [Arrival],
  reached: Map<Spot, Entry>,
  walk: Walk,
) -> Bool {
  every spot: Spot {
    if leads(move, here.spot, spot) and walk.world.block.is_walkable(spot) {
      reached.has(spot) or any arrival in waiting { matches_step(arrival, spot, here, walk) }
    }
  }
}

spec fn is_beside(from: Spot, to: Spot) -> Bool {
  (from.x == to.x and (from.y == to.y + 1 or from.y + 1 == to.y))
    or (from.y == to.y and (from.x == to.x + 1 or from.x + 1 == to.x))
}

spec fn has_begun(waiting: [Arrival], reached: Map<Spot, Entry>, walk: Walk) -> Bool {
  (reached.get(walk.spot()) is some(entry) and entry.arrival.steps == 0 and entry.arrival.load == 0)
    or any arrival in waiting {
      arrival.spot == walk.spot() and arrival.steps == 0 and arrival.load == 0
    }
}

spec fn is_in_order(waiting: [Arrival], reached: Map<Spot, Entry>) -> Bool {
  every _, entry in reached {
    every arrival in waiting { is_no_later(entry.arrival, arrival) }
  }
}

spec fn is_closed(waiting: [Arrival], reached: Map<Spot, Entry>, walk: Walk) -> Bool {
  every from, entry in reached {
    every spot: Spot {
      if is_beside(from, spot) and walk.world.block.is_walkable(spot) {
        is_covered(spot, entry.arrival, waiting, reached, walk)
      }
    }
  }
}

// Every way out of the squares that have been reached goes through a waiting arrival.
spec fn is_fringe(waiting: [Arrival], reached: Map<Spot, Entry>, walk: Walk) -> Bool {
  has_begun(waiting, reached, walk)
    and is_in_order(waiting, reached)
    and is_closed(waiting, reached, walk)
}

// `here` was the best of those waiting, and `rest` is the others.
spec fn is_first_of(here: Arrival, waiting: [Arrival], rest: [Arrival]) -> Bool {
  is_among(here, waiting)
    and (every arrival in waiting { is_no_later(here, arrival) })
    and (every arrival in rest { is_among(arrival, waiting) })
    and every arrival in waiting { is_among(arrival, [here]) or is_among(arrival, rest) }
}

proof fn drops_a_late_arrival(
  here: Arrival,
  waiting: [Arrival],
  rest: [Arrival],
  reached: Map<Spot, Entry>,
  walk: Walk,
) {
  require is_tree(reached, walk) and is_fringe(waiting, reached, walk)
  require is_first_of(here, waiting, rest) and reached.has(here.spot)
  claim is_fringe(rest, reached, walk)
}

// Reaching a new square, and trying each step from it, leaves `now` as the fringe.
proof fn moves_the_fringe(
  here: Arrival,
  waiting: [Arrival],
  rest: [Arrival],
  now: [Arrival],
  earlier: Map<Spot, Entry>,
  reached: Map<Spot, Entry>,
  walk: Walk,
) {
  require is_tree(reached, walk)
    and is_fringe(waiting, earlier, walk)
    and is_first_of(here, waiting, rest)
  require not earlier.has(here.spot)
    and reached.get(here.spot) is some(entry)
    and identical(entry.arrival, here)
  require every spot: Spot {
    spot == here.spot or identical(reached.get(spot), earlier.get(spot))
  }

  require every arrival in rest { is_among(arrival, now) }
  require every arrival in now { is_no_later(here, arrival) }
  require every i in 0..4 { has_tried(directions[i], here, now, reached, walk) }
  claim is_fringe(now, reached, walk)

  prove is_in_order(now, reached)
  prove every from, other in reached {
    every spot: Spot {
      if is_beside(from, spot) and walk.world.block.is_walkable(spot) {
        is_covered(spot, other.arrival, now, reached, walk)
      }
    }
  } by {
    if from == here.spot {
      prove is_covered(spot, here, now, reached, walk)
    } else {
      stays_covered(spot, other.arrival, here, waiting, rest, now, earlier, reached, walk)
    }
  }
}

// Whatever covered the square is still waiting, or has been reached.
proof fn stays_covered(
  spot: Spot,
  before: Arrival,
  here: Arrival,
  waiting: [Arrival],
  rest: [Arrival],
  now: [Arrival],
  earlier: Map<Spot, Entry>,
  reached: Map<Spot, Entry>,
  walk: Walk,
) {
  require is_covered(spot, before, waiting, earlier, walk) and is_first_of(here, waiting, rest)
  require not earlier.has(here.spot)
    and reached.get(here.spot) is some(entry)
    and identical(entry.arrival, here)
  require spot == here.spot or identical(reached.get(spot), earlier.get(spot))
  require every arrival in rest { is_among(arrival, now) }
  claim is_covered(spot, before, now, reached, walk)
}

// The arrival is as good as the first `count` moves of the way.
spec fn keeps_up(arrival: Arrival, way: Walk, count: Int) -> Bool {
  require 0 <= count <= way.visits.size

  arrival.steps < count
    or (arrival.steps == count
      and time_after(way, count) == way.start + count * way.world.pace
      and arrival.load <= load_after(way, count))
}

// Until the way passes a waiting arrival, it's on squares that were reached at least as well.
proof fn none_gets_past(
  waiting: [Arrival],
  reached: Map<Spot, Entry>,
  walk: Walk,
  way: Walk,
  count: Size,
) {
  require is_fringe(waiting, reached, walk) and starts_on(way, walk) and count <= way.visits.size
  claim (reached.get(spot_after(way, count)) is some(entry) and keeps_up(entry.arrival, way, count))
    or any arrival in waiting { keeps_up(arrival, way, count) }
  decreases count

  if count > 0 {
    none_gets_past(waiting, reached, walk, way, count - 1)
    visit = way.visits[count - 1]
    if reached.get(spot_after(way, count - 1)) is some(entry)
        and keeps_up(entry.arrival, way, count - 1)
        and visit.move is not :pause {
      prove is_beside(spot_after(way, count - 1), visit.spot)
      prove is_covered(visit.spot, entry.arrival, waiting, reached, walk)
      if entry.arrival.steps == count - 1 { step_is_judged_alike(way, walk, count - 1) }
    }
  }
}
