// Finds a cool walk of a given length, as two halves that meet: one that leaves the dog, and one
// that's traced back from home.
//
// Neither half steps onto a square twice or turns straight back. So a walk that's made of two can
// only pace up and down where they meet, and each can be searched for without knowing the other.
import ./block { Spot }
import ./reach { Reach }
import ./skies { sky_of_step }
import ./walk { Walk }

// A way from the root of a half to `spot`. `before` is the trail that it adds a move to, and `heat`
// adds up the squares that the dog steps onto.
data Trail { spot: Spot, moves: Int, heat: Int, before: Size? }

type Side = outward | homeward

// Trails that wander only compete with those in the same band of distance from the root, so that
// one that has crossed hot ground to a park has time to gain by it.
const band_count = 16

// Returns the squares of a walk on from this one to home, beginning with the dog's own. It has
// `length` steps, or else as many as were found. It's none if the dog can't take a step.
//
// `wanderers` is how many trails each band may keep, over all of a half's moves.
pub fn joined_path(walk: Walk, length: Int, reach: Reach, wanderers: Int = 4000) -> List<Spot>? {
  path = try join_timed_for(walk, length, reach, wanderers)
  if path.size - 1 == length { return path }

  // The way home was judged as if it ended later than it does.
  timed = join_timed_for(walk, path.size - 1, reach, wanderers) else return path
  if timed.size == path.size { timed } else { path }
}

// The longest path of up to `length` steps that two halves make. The half from home is judged as
// if the walk had all of those steps.
fn join_timed_for(walk: Walk, length: Int, reach: Reach, wanderers: Int) -> List<Spot>? {
  outward = trails(walk, length, wanderers, :outward, reach.from_dog, reach.from_home)
  homeward = trails(walk, length, wanderers, :homeward, reach.from_home, reach.from_dog)
  (last_out, first_back) = try best_meeting(outward, homeward, length)
  spots_back(outward, last_out).reversed() + spots_back(homeward, first_back)
}

// The trails of one half, with the shorter ones first. Those that reach a square in the same number
// of moves reach it at the same time, so only the coolest of them is kept.
fn trails(
  walk: Walk,
  length: Int,
  wanderers: Int,
  side: Side,
  from_root: Map<Spot, Int>,
  to_other_end: Map<Spot, Int>,
) -> List<Trail> {
  block = walk.world.block
  root = if side is :outward { walk.spot() } else { block.home }
  var found: List<Trail> = [Trail { spot: root, moves: 0, heat: 0, before: none }], done = 0

  // A plain walk turns no farther than this from either end.
  most_moves = (length + to_other_end[root]) / 2
  for moves in 1..=most_moves {
    var coolest_before = Map<Spot, Size>()
    for at in replace(edit done, found.size)..found.size {
      for spot in found[at].spot.neighbors() {
        steps_left = to_other_end.get(spot) else continue
        if moves + steps_left > length { continue }
        if coolest_before.get(spot) is some(rival) and found[rival].heat <= found[at].heat {
          continue
        }

        if not doubles_back(found, at, spot, from_root[spot], side) { coolest_before[spot] = at }
      }
    }

    if coolest_before.is_empty() { break }
    sky = sky_of_step(walk, if side is :outward { moves } else { length - moves })
    longer = coolest_before.map((spot, before) => {
      Trail { spot, moves, heat: found[before].heat + sky.heat(block, spot), before }
    })

    found.append(thinned(longer, from_root, wanderers / most_moves))
  }

  found
}

// Whether going on to this square would turn straight back, or step onto it a second time. The
// trail can't have been there in fewer moves than the square's `distance` from the root.
fn doubles_back(found: [Trail], end: Size, spot: Spot, distance: Int, side: Side) -> Bool {
  var at = end
  while found[at].moves > distance {
    at = found[at].before else panic("only the root has no trail before it")
    if found[at].spot == spot {
      // The dog hasn't stepped onto the square that it starts from.
      is_start = side is :outward and found[at].moves == 0
      return not is_start or found[end].moves == 1
    }
  }

  false
}

// Keeps the coolest few wanderers in each band, and every trail by a shortest way. A plain walk is
// made of two of those, which is why none is cooler than the best meeting.
fn thinned(take layer: List<Trail>, from_root: Map<Spot, Int>, room: Int) -> List<Trail> {
  farthest = layer.map(trail => from_root[trail.spot]).max() else return []
  var kept = List<Trail>(), kept_in_band = [0; band_count]
  layer.sort_by_int(trail => trail.heat)
  for trail in layer {
    distance = from_root[trail.spot]
    if distance < trail.moves {
      band = distance * band_count / (farthest + 1)
      if kept_in_band[band] == room { continue }
      kept_in_band[band] += 1
    }

    kept.push(trail)
  }

  kept
}

// Two trails whose ends are a step apart: the longest pair that fits, and of those the coolest.
fn best_meeting(outward: [Trail], homeward: [Trail], length: Int) -> (Size, Size)? {
  var ending_at = Map<Spot, List<Size>>()
  for at, trail in homeward { ending_at.get_or_insert(trail.spot, []).push(at) }

  var best: (Size, Size)? = none, best_steps = 0, best_heat = 0
  for out_at, out in outward {
    for spot in out.spot.neighbors() {
      ending_here = ending_at.get(spot) else continue
      fitting = ending_here.partition_point(at => out.moves + 1 + homeward[at].moves <= length)
      for back_at in reverse ending_here[..fitting] {
        back = homeward[back_at]
        (steps, heat) = (out.moves + 1 + back.moves, out.heat + back.heat)
        if steps < best_steps { break }
        turns_back_twice = out.before.map(at => outward[at].spot) == back.spot
          and back.before.map(at => homeward[at].spot) == out.spot
        if not turns_back_twice and (steps > best_steps or heat < best_heat) {
          (best, best_steps, best_heat) = ((out_at, back_at), steps, heat)
        }
      }
    }
  }

  best
}

// The squares of a trail, from its end back to its root.
fn spots_back(found: [Trail], end: Size) -> List<Spot> {
  var spots = List<Spot>(), next: Size? = end
  while next is some(at) {
    spots.push(found[at].spot)
    next = found[at].before
  }

  spots
}
