// Finds a cool way from where the dog stands to home, or to water.
part proofs/way

import ./block { Spot, Square }
import ./heat { Avoid, is_hot }
import ./skies { Skies, heat_of_step }
import ./tally { Load, exact_hot_steps, exact_load, hot_steps_of, load_of }
import ./walk { Move, Walk, leads }

pub table Goal | square: Square | phrase: Str | arrival: Str {
  home         | :home          | "home"      | "You're home."
  water        | :water_stop    | "to water"  | "You're at a water stop."
}

pub data Suggestion {
  goal: Goal,
  // Both begin where and when the dog's own walk has got to.
  way: Walk,
  shortest: Walk,
  // Whether a way with fewer hot steps was passed over, for having more load than the shortest.
  has_hotter_way_round: Bool = false,
  // False if `way` is what's left of a way that she's following, and a search would give another.
  is_fresh: Bool = true,
}

spec fn leads_on(way: Walk, walk: Walk, goal: Goal) -> Bool {
  identical(way.world, walk.world)
    and way.origin == walk.spot()
    and way.start == walk.time()
    and walk.world.block.at(way.spot()) == goal.square
}

// It's never on the same square twice, so one arrow on each square shows all of it.
spec fn never_doubles_back(way: Walk) -> Bool {
  every i, visit in way.visits {
    visit.spot != way.origin and every j in 0..i { way.visits[j].spot != visit.spot }
  }
}

// Both ways lead on from the walk to the goal. The suggested one can be drawn, and if it's fresh,
// it's no hotter and has no more hot steps.
pub spec fn suits(suggestion: Suggestion, walk: Walk, avoid: Avoid?) -> Bool {
  leads_on(suggestion.way, walk, suggestion.goal)
    and leads_on(suggestion.shortest, walk, suggestion.goal)
    and never_doubles_back(suggestion.way)
    and if suggestion.is_fresh {
      exact_load(suggestion.way) <= exact_load(suggestion.shortest)
        and exact_hot_steps(suggestion.way, avoid) <= exact_hot_steps(suggestion.shortest, avoid)
    }
}

// It has fewer moves than the other, or as many and no more heat.
spec fn is_as_short(way: Walk, other: Walk) -> Bool {
  way.visits.size < other.visits.size
    or (way.visits.size == other.visits.size and exact_load(way) <= exact_load(other))
}

// Returns none if the goal can't be reached.
pub fn suggest(walk: Walk, goal: Goal, avoid: Avoid? = none) -> Suggestion? {
  claim if result is some(suggestion) {
    suggestion.goal == goal and suggestion.is_fresh and suits(suggestion, walk, avoid)
  }

  // If there's any way, one is found, and the "shortest" is the coolest of the shortest.
  claim every other: Walk {
    if leads_on(other, walk, goal) {
      result is some(suggestion) and is_as_short(suggestion.shortest, other)
    }
  }

  shortest = try search(walk, goal, :fewest_steps)
  coolest = search(walk, goal, :least_heat)
  way_round = if avoid is none { none } else { search(walk, goal, :fewest_hot_steps, avoid) }
  middle = if coolest is some(low) and way_round is some(high) {
    compromise(low, high, load_of(shortest), walk, goal, avoid)
  } else {
    none
  }

  proposals = [coolest, retrace(walk, goal), way_round, middle]
  var best = shortest
  for proposal in proposals {
    if proposal is some(other)
        and load_of(other) <= load_of(shortest)
        and rank(other, avoid) < rank(best, avoid) {
      best = other
    }
  }

  has_hotter_way_round = proposals.any(proposal => {
    proposal is some(other) and hot_steps_of(other, avoid) < hot_steps_of(best, avoid)
  })

  Suggestion { goal, way: best, shortest, has_hotter_way_round }
}

// What's left of a suggestion once the walk has taken its first step, beside the shortest way from
// there.
pub fn Suggestion.after_step(self, walk: Walk, avoid: Avoid?) -> Suggestion {
  proved require @way.visits.size > 1 and never_doubles_back(@way)
  proved require leads_on(@way.after_first(), walk, @goal)

  claim result.goal == @goal and result.way.visits == @way.visits[1..]
  claim suits(result, walk, avoid)

  rest = @way.after_first()
  fresh = suggest(walk, @goal, avoid) else panic("the rest is a way there")
  if fresh.way.visits == rest.visits { return fresh }
  Suggestion { goal: @goal, way: rest, shortest: fresh.shortest, is_fresh: false }
}

pub fn Suggestion.has_more_heat(self) -> Bool { load_of(@way) > load_of(@shortest) }

// Fewer hot steps come first, and then less load.
fn rank(way: Walk, avoid: Avoid?) -> (Size, Load) { (hot_steps_of(way, avoid), load_of(way)) }

// If the way round has over `most_load`, this looks for one that goes round only some of the hot
// ground. It puts a toll on each hot step, at which the two ways cost the same. Any way that costs
// less lies between them, and takes the place of the one on its own side of `most_load`.
fn compromise(
  coolest: Walk,
  way_round: Walk,
  most_load: Load,
  walk: Walk,
  goal: Goal,
  avoid: Avoid?,
) -> Walk? {
  claim if result is some(way) { leads_on(way, walk, goal) and never_doubles_back(way) }

  var found: Walk? = none
  var (more_hot, less_load) = rank(coolest, avoid)
  var (fewer_hot, more_load) = rank(way_round, avoid)
  while less_load <= most_load < more_load and fewer_hot + 1 < more_hot {
    toll = (more_load - less_load) / (more_hot - fewer_hot)
    way = search(walk, goal, :least_with_toll(toll), avoid) else break
    (hot_steps, load) = rank(way, avoid)
    if load <= most_load and hot_steps < more_hot {
      (more_hot, less_load, found) = (hot_steps, load, way)
    } else if load > most_load and hot_steps > fewer_hot {
      (fewer_hot, more_load) = (hot_steps, load)
    } else {
      break
    }
  }

  found
}

table opposite(move: Move) -> Move {
  :north => :south
  :east  => :west
  :south => :north
  :west  => :east
  :pause => :pause
}

// The way that the dog came, as far back as the goal, without its pauses or its loops.
fn retrace(walk: Walk, goal: Goal) -> Walk? {
  claim if result is some(way) { leads_on(way, walk, goal) and never_doubles_back(way) }
  claim if walk.world.block.at(walk.origin) == goal.square { result is not none }

  block = walk.world.block
  var way = Walk.new(walk.world, walk.spot(), walk.time())
  for at, visit in reverse walk.visits {
    invariant if block.at(walk.origin) == goal.square { way.spot() == spot_after(walk, at) }
    invariant never_doubles_back(way)

    if block.at(way.spot()) == goal.square { return way }

    // Coming back to a square, as a pause does too, drops the moves made since it was first there.
    back = opposite(visit.move)
    spot = back.from(way.spot())
    if spot == way.origin or way.visits.any(earlier => earlier.spot == spot) {
      while way.spot() != spot {
        invariant never_doubles_back(way)

        way.undo()
      }
    } else {
      _ = way.go(back)
    }
  }

  if block.at(way.spot()) == goal.square { way } else { none }
}

// What a search puts first.
type Priority = fewest_steps | least_heat | fewest_hot_steps | least_with_toll(Load)

// One way of getting to a square, and the last move of it. Only proofs keep the rest.
data Arrival {
  spot: Spot,
  move: Move,
  steps: Size,
  load: Load,
  cost: Int,
  from: ProofOnly<Spot>,
  moves: ProofOnly<List<Move>>,
}

// The best arrival at a square. Only its move is stored, which is enough to trace the way back.
data Entry { move: Move, arrival: ProofOnly<Arrival> }

// What a step adds to an arrival's cost, which is compared before its load.
table cost_of_step(priority: Priority, load: Load, is_hot_step: Bool) -> Int {
  :fewest_hot_steps      | _ | true  => 1
  :least_with_toll(toll) | _ | true  => load + toll
  :least_with_toll(_)    | _ | false => load
  _                      | _ | _     => 0
}

fn Priority.prefers(self, a: Arrival, b: Arrival) -> Bool {
  match self {
    :fewest_steps => (a.steps, a.load) < (b.steps, b.load)
    else => (a.cost, a.load, a.steps) < (b.cost, b.load, b.steps)
  }
}

const directions: [Move; 4] = [:north, :east, :south, :west]

// Dijkstra's search, in which a step costs the heat at the time that the dog would take it.
//
// Only the best arrival at each square is kept. That can miss a way which gains by getting there
// later, but a search that allowed those would have her pace up and down while the street cools.
fn search(walk: Walk, goal: Goal, priority: Priority, avoid: Avoid? = none) -> Walk? {
  claim if result is some(way) { leads_on(way, walk, goal) and never_doubles_back(way) }
  claim every other: Walk {
    if priority is :fewest_steps and leads_on(other, walk, goal) {
      result is some(way) and is_as_short(way, other)
    }
  }

  world = walk.world
  var reached = Map<Spot, Entry>()
  var skies = Skies(walk)
  var frontier = Heap<Arrival>()
  first = Arrival {
    spot: walk.spot(),
    move: :pause,
    steps: 0,
    load: 0,
    cost: 0,
    from: proof_only(walk.spot()),
    moves: proof_only([]),
  }

  frontier.push(first, (a, b) => priority.prefers(a, b))

  loop {
    invariant identical(skies.walk, walk)
    invariant is_tree(reached, walk)
    invariant every arrival in frontier.items() { is_traced(arrival, reached, walk) }
    invariant is_heap(frontier.items(), (a, b) => priority.prefers(a, b))
    invariant every spot, _ in reached { world.block.at(spot) != goal.square }
    invariant if priority is :fewest_steps { is_fringe(frontier.items(), reached, walk) }

    // Any way to the goal is no better than some waiting arrival, and so than the next one taken.
    spec waiting = frontier.items()
    spec earlier = reached
    prove every other: Walk {
      if priority is :fewest_steps and leads_on(other, walk, goal) {
        any arrival in waiting { keeps_up(arrival, other, other.visits.size) }
      }
    } by {
      none_gets_past(waiting, reached, walk, other, other.visits.size)
    }

    here = frontier.pop((a, b) => priority.prefers(a, b)) else return none
    prove if priority is :fewest_steps { is_first_of(here, waiting, frontier.items()) }
    if reached.has(here.spot) {
      prove if priority is :fewest_steps { is_fringe(frontier.items(), reached, walk) } by {
        drops_a_late_arrival(here, waiting, frontier.items(), reached, walk)
      }

      continue
    }

    reached[here.spot] = Entry { move: here.move, arrival: proof_only(here) }
    if world.block.at(here.spot) == goal.square {
      moves = moves_to(here, reached, walk)

      // The way is judged as any other walk is, so the search's own sums are never shown.
      way = Walk.along(world, walk.spot(), walk.time(), moves)
      proof walks_as_traced(here, reached, walk, way, moves)

      // They were right, all the same, so the search judged each square at the dog's time.
      prove way.visits.size == here.steps and exact_load(way) == here.load
      proof visits_each_once(way, reached)
      return way
    }

    steps = here.steps + 1
    spec rest = frontier.items()
    for at, move in directions {
      invariant every arrival in frontier.items() { is_traced(arrival, reached, walk) }
      invariant is_heap(frontier.items(), (a, b) => priority.prefers(a, b))
      invariant identical(skies.walk, walk)
      invariant every arrival in rest { is_among(arrival, frontier.items()) }
      invariant if priority is :fewest_steps {
        every arrival in frontier.items() { is_no_later(here, arrival) }
      }

      invariant every i in 0..at {
        has_tried(directions[i], here, frontier.items(), reached, walk)
      }

      spot = move.from(here.spot)
      if not world.block.is_walkable(spot) or reached.has(spot) { continue }
      heat = skies.heat(spot, steps)
      load = here.load + heat * world.pace
      next = Arrival {
        spot,
        move,
        steps,
        load,
        cost: here.cost + cost_of_step(priority, heat * world.pace, is_hot(heat, avoid)),
        from: proof_only(here.spot),
        moves: proof_only(here.moves + [move]),
      }

      prove heat_of_step(walk, spot, steps) == heat
      prove is_traced(next, reached, walk)
      frontier.push(next, (a, b) => priority.prefers(a, b))
    }

    prove if priority is :fewest_steps { is_fringe(frontier.items(), reached, walk) } by {
      moves_the_fringe(here, waiting, rest, frontier.items(), earlier, reached, walk)
    }
  }
}

fn moves_to(end: Arrival, reached: Map<Spot, Entry>, walk: Walk) -> List<Move> {
  proved require is_tree(reached, walk)
  proved require reached.get(end.spot) is some(entry) and identical(entry.arrival, end)
  claim result == end.moves

  var moves = List<Move>(), spot = end.spot
  for done in 0..end.steps {
    invariant reached.get(spot) is some(entry)
      and entry.arrival.steps == end.steps - done
      and entry.arrival.moves + moves.reversed() == end.moves

    moves.push(reached[spot].move)
    spot = opposite(reached[spot].move).from(spot)
  }

  moves.reversed()
}
