// Plans the rest of a walk, so that it's as long as the dog needs.
import ./block { Spot }
import ./daytime { minute }
import ./detours
import ./halves
import ./reach
import ./tally { load_of }
import ./walk { Minutes, Move, Walk }

pub const most_steps = 1000

pub type NoPlan = time_to_go_home | no_walk | too_long

// The plan begins where and when the dog's own walk has got to.
pub fn plan_rest(walk: Walk, minutes: Minutes) -> Walk {
  block = walk.world.block
  needed = (walk.start + minutes * minute - walk.time()).ceil_div(walk.world.pace)
  steps_home =
    reach.steps_from(block.home, block, needed).get(walk.spot()) else fail NoPlan.time_to_go_home
  if steps_home >= needed { fail NoPlan.time_to_go_home }
  if not walk.spot().neighbors().any(spot => block.is_walkable(spot)) { fail NoPlan.no_walk }

  // On a grid, any way home is longer than the shortest by an even number of steps.
  full_length = needed + (needed - steps_home) % 2
  if full_length > most_steps { fail NoPlan.too_long }

  path = halves.coolest_path(walk, full_length) else panic("a dog that can step has a walk")
  first = walk_along(path, walk)
  second = walk_along(detours.improved(path, walk, full_length), walk)
  plan = if is_better(second, first) { second } else { first }
  if not keeps_the_rules(plan, full_length) { panic("the search broke a rule") }
  plan
}

// It's longer, or as long and cooler.
fn is_better(plan: Walk, other: Walk) -> Bool {
  (-plan.visits.size, load_of(plan)) < (-other.visits.size, load_of(other))
}

// A path is judged as any other walk is, so the search's own sums are never shown.
fn walk_along(path: [Spot], walk: Walk) -> Walk {
  moves = List.filled_by(path.size - 1, at => {
    Move.all.first_where(move => move.from(path[at]) == path[at + 1])
      else panic("a path has no gaps")
  })

  Walk.along(walk.world, walk.spot(), walk.time(), moves)
}

fn keeps_the_rules(plan: Walk, full_length: Int) -> Bool {
  visits = plan.visits
  var turns_back = 0
  for at in 1..visits.size {
    (before, move) = (visits[at - 1].move, visits[at].move)
    if before.dx + move.dx == 0 and before.dy + move.dy == 0 { turns_back += 1 }
  }

  0 < visits.size <= full_length
    and plan.spot() == plan.world.block.home
    and visits.all(visit => visit.move is not :pause)
    and visits.all(visit => visits.count(other => other.spot == visit.spot) <= 2)
    and turns_back <= 1
}

// The seconds by which the walk and its plan fall short of her minutes, if they do.
pub fn shortfall(plan: Walk, walk: Walk, minutes: Minutes) -> Int? {
  seconds = walk.start + minutes * minute - plan.time()
  if seconds > 0 { seconds } else { none }
}
