// Plans the rest of a walk, so that it's as long as the dog needs.
import ./block { Spot }
import ./daytime { Time, minute }
import ./detours
import ./halves
import ./reach { Reach, steps_from }
import ./streets
import ./tally { load_of }
import ./walk { Minutes, Move, Visit, Walk }

pub const most_steps = 1000

pub type NoPlan = time_to_go_home | no_walk | too_long

spec fn turns_back(visits: [Visit], at: Int) -> Bool {
  0 < at < visits.size
    and visits[at].move.dx == -visits[at - 1].move.dx
    and visits[at].move.dy == -visits[at - 1].move.dy
}

spec fn never_paces(visits: [Visit]) -> Bool {
  (every visit in visits { visits.count(other => other.spot == visit.spot) <= 2 })
    and every i in 1..visits.size {
      every j in 1..i { not (turns_back(visits, i) and turns_back(visits, j)) }
    }
}

// It has steps and no pauses, and ends at home with at most one step more than it takes to be
// `due`.
spec fn is_timely_way_home(plan: Walk, due: Int) -> Bool {
  plan.visits.size > 0
    and plan.spot() == plan.world.block.home
    and plan.time() - 2 * plan.world.pace < due
    and every visit in plan.visits { visit.move is not :pause }
}

// The plan begins where and when the dog's own walk has got to, and keeps the rules.
pub spec fn completes(plan: Walk, walk: Walk, minutes: Int) -> Bool {
  identical(plan.world, walk.world)
    and plan.origin == walk.spot()
    and plan.start == walk.time()
    and is_timely_way_home(plan, walk.start + minutes * 60)
    and never_paces(plan.visits)
}

pub fn plan_rest(walk: Walk, minutes: Minutes) -> Walk {
  claim if succeeds { completes(result, walk, minutes) }

  block = walk.world.block
  due = walk.start + minutes * minute
  needed = (due - walk.time()).ceil_div(walk.world.pace)

  // The full length, below, can be a step more than is needed.
  from_home = steps_from(block.home, block, needed + 1)
  steps_home = from_home.get(walk.spot()) else fail NoPlan.time_to_go_home
  if steps_home >= needed { fail NoPlan.time_to_go_home }
  if not walk.spot().neighbors().any(spot => block.is_walkable(spot)) { fail NoPlan.no_walk }

  // On a grid, any way home is longer than the shortest by an even number of steps.
  full_length = needed + (needed - steps_home) % 2
  if full_length > most_steps { fail NoPlan.too_long }

  reach = Reach { from_dog: steps_from(walk.spot(), block, full_length), from_home }
  plan = streets.exhaustive_path(walk, full_length, reach).map(path => walk_of_path(path, walk))
    else heuristic_plan(walk, full_length, reach)
  if not keeps_the_rules(plan, due) { panic("the search broke a rule") }
  plan
}

// Where there are too many walks to try them all, this joins two halves and then tries detours.
// Those are chosen by an estimate, so they're only taken if the real walk is the better for them.
fn heuristic_plan(walk: Walk, length: Int, reach: Reach) -> Walk {
  path = halves.joined_path(walk, length, reach) else panic("a dog that can step has a walk")
  joined = walk_of_path(path, walk)
  with_detours = walk_of_path(detours.improved(path, walk, length), walk)
  if is_better(with_detours, joined) { with_detours } else { joined }
}

// It's longer, or as long and cooler.
fn is_better(plan: Walk, other: Walk) -> Bool {
  (-plan.visits.size, load_of(plan)) < (-other.visits.size, load_of(other))
}

// A path is judged as any other walk is, so the search's own sums are never shown.
fn walk_of_path(path: [Spot], walk: Walk) -> Walk {
  moves = List.filled_by(path.size - 1, at => {
    Move.all.first_where(move => move.from(path[at]) == path[at + 1])
      else panic("a path has no gaps")
  })

  Walk.along(walk.world, walk.spot(), walk.time(), moves)
}

// The searches aren't proved, so each plan is checked. `due` is when her minutes are up.
fn keeps_the_rules(plan: Walk, due: Time) -> Bool {
  claim result == (is_timely_way_home(plan, due) and never_paces(plan.visits))

  visits = plan.visits
  not visits.is_empty()
    and plan.spot() == plan.world.block.home
    and plan.time() - 2 * plan.world.pace < due
    and visits.all(visit => visit.move is not :pause)
    and visits.all(visit => visits.count(other => other.spot == visit.spot) <= 2)
    and turns_back_once_at_most(visits)
}

fn turns_back_once_at_most(visits: [Visit]) -> Bool {
  var has_turned = false
  for at in 1..visits.size {
    invariant has_turned == any i in 1..at { turns_back(visits, i) }
    invariant every i in 1..at {
      every j in 1..i { not (turns_back(visits, i) and turns_back(visits, j)) }
    }

    (before, move) = (visits[at - 1].move, visits[at].move)
    if before.dx + move.dx == 0 and before.dy + move.dy == 0 {
      if has_turned { return false }
      has_turned = true
    }
  }

  true
}

// What's left of the plan once its first step has been taken.
pub fn after_step(plan: Walk) -> Walk {
  proved require plan.visits.size > 1

  claim if never_paces(plan.visits) { never_paces(result.visits) }

  rest = plan.after_first()
  prove every at in 1..rest.visits.size {
    turns_back(rest.visits, at) == turns_back(plan.visits, at + 1)
  }

  rest
}

// The seconds by which the walk and its plan fall short of her minutes, if they do.
pub fn shortfall(plan: Walk, walk: Walk, minutes: Minutes) -> Int? {
  // Unless she's told by how much it's short, the whole walk lasts at least her minutes.
  claim plan.time() - walk.start + (result else 0) >= minutes * 60
  claim if result is some(missing) {
    missing > 0 and plan.time() - walk.start + missing == minutes * 60
  }

  seconds = walk.start + minutes * minute - plan.time()
  if seconds > 0 { seconds } else { none }
}
