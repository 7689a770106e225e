// Finds a cool way from where the dog stands to home, or to water.
import ./block { Spot, Square }
import ./heat { Sky }
import ./tally { Load, exact_load, load_of }
import ./walk { Move, Walk }

pub table Goal | square: Square | phrase: Str | arrival: Str {
  home         | :home          | "home"      | "You're home."
  water        | :water_stop    | "to water"  | "You're at a water stop."
}

// Both walks begin where and when the dog's own has got to.
pub data Advice { goal: Goal, cool: Walk, shortest: Walk }

spec fn leads_on(way: Walk, walk: Walk, goal: Goal) -> Bool {
  identical(way.world, walk.world)
    and way.origin == walk.spot()
    and way.start == walk.time()
    and walk.world.block.at(way.spot()) == goal.square
}

// Both ways lead on from the walk to the goal, and the suggested one is no hotter.
pub spec fn suits(advice: Advice, walk: Walk) -> Bool {
  leads_on(advice.cool, walk, advice.goal)
    and leads_on(advice.shortest, walk, advice.goal)
    and exact_load(advice.cool) <= exact_load(advice.shortest)
}

// Returns none if the goal can't be reached.
pub fn advise(walk: Walk, goal: Goal) -> Advice? {
  claim if result is some(advice) { advice.goal == goal and suits(advice, walk) }

  shortest = follow(walk, goal, try search(walk, goal, :fewest_steps))
  var cool = shortest
  for proposal in [search(walk, goal, :least_heat), retrace(walk, goal)] {
    other = follow(walk, goal, proposal else continue)
    if load_of(other) < load_of(cool) { cool = other }
  }

  Advice { goal, cool, shortest }
}

// Judges proposed moves as any other walk is judged, so a search's own sums are never shown.
fn follow(walk: Walk, goal: Goal, moves: [Move]) -> Walk {
  claim leads_on(result, walk, goal)

  way = Walk.along(walk.world, walk.spot(), walk.time(), moves)
  if walk.world.block.at(way.spot()) != goal.square { panic("a proposed way misses its goal") }
  way
}

table opposite(move: Move) -> Move {
  :north => :south
  :east  => :west
  :south => :north
  :west  => :east
  :pause => :pause
}

// The way that the dog came, as far back as the goal, without its pauses.
fn retrace(walk: Walk, goal: Goal) -> List<Move>? {
  var moves = List<Move>()
  for visit in reverse walk.visits {
    if walk.world.block.at(visit.spot) == goal.square { return moves }
    if visit.move is not :pause { moves.push(opposite(visit.move)) }
  }

  if walk.world.block.at(walk.origin) == goal.square { moves } else { none }
}

// Each breaks its ties by the other.
type Priority = fewest_steps | least_heat

// One way of getting to a square, and the last move of it.
data Arrival { spot: Spot, move: Move, steps: Size, load: Load }

fn Priority.prefers(self, a: Arrival, b: Arrival) -> Bool {
  match self {
    :fewest_steps => (a.steps, a.load) < (b.steps, b.load)
    :least_heat => (a.load, a.steps) < (b.load, b.steps)
  }
}

const directions: [Move; 4] = [:north, :east, :south, :west]

// Dijkstra's search, in which a step costs the heat at the time that the dog would take it.
//
// Only the best arrival at each square is kept. That can miss a way which gains by getting there
// later, but a search that allowed those would have her pace up and down while the street cools.
fn search(walk: Walk, goal: Goal, priority: Priority) -> List<Move>? {
  world = walk.world
  var entered_by = Map<Spot, Move>()
  var skies = List<Sky>()  // For the first step, the second, and so on.
  var frontier = Heap<Arrival>()
  frontier.push(
    Arrival { spot: walk.spot(), move: :pause, steps: 0, load: 0 },
    (a, b) => priority.prefers(a, b),
  )

  while frontier.pop((a, b) => priority.prefers(a, b)) is some(here) {
    if entered_by.has(here.spot) { continue }
    entered_by[here.spot] = here.move
    if world.block.at(here.spot) == goal.square { return moves_to(here, entered_by) }

    steps = here.steps + 1
    if skies.size < steps { skies.push(world.sky(walk.time() + steps * world.pace)) }
    for move in directions {
      spot = move.from(here.spot)
      if not world.block.is_walkable(spot) or entered_by.has(spot) { continue }
      load = here.load + skies[here.steps].heat(world.block, spot) * world.pace
      frontier.push(Arrival { spot, move, steps, load }, (a, b) => priority.prefers(a, b))
    }
  }

  none
}

fn moves_to(end: Arrival, entered_by: Map<Spot, Move>) -> List<Move> {
  var moves = List<Move>(), spot = end.spot
  for _ in 0..end.steps {
    moves.push(entered_by[spot])
    spot = opposite(entered_by[spot]).from(spot)
  }

  moves.reversed()
}
