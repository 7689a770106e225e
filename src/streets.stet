// Finds the coolest of the longest walks on streets with few junctions, by trying every one.
//
// A walk only has a choice at a junction, or where it makes its one turn straight back. So it's
// searched for a leg at a time, and long streets take no more tries than short ones.
import ./block { Spot }
import ./reach { Reach }
import ./skies { Skies }
import ./walk { Walk }

// Each junction makes about three times as many walks to try.
const most_junctions = 8

// A junction, a dead end, home or the dog's own square. `legs` are those that leave it.
data Stop { steps_home: Int, legs: List<Size> }

// The squares from one stop to the next, with both ends. `back` is the same street the other way.
data Leg { spots: List<Spot>, to: Size, back: Size }

fn Leg.steps(self) -> Size { @spots.size - 1 }

// A part of a walk. A spur goes this many steps along the leg, and turns straight back to its
// start.
type Segment = whole(Size) | spur(Size, Size)

// The dog's stop is the first.
type Streets { stops: List<Stop>, legs: List<Leg> }

// Only the squares that a walk of this length can get to count. Returns none if they have too many
// junctions.
fn Streets.around(walk: Walk, length: Int, reach: Reach) -> Streets? {
  (block, from_home) = (walk.world.block, reach.from_home)
  var squares = copy reach.from_dog
  squares.retain((spot, steps) => from_home.get(spot) is some(more) and steps + more <= length)

  var ends: List<Spot> = [walk.spot()], junctions = 0
  for spot, _ in squares {
    ways = ways_from(spot, squares).size
    if ways > 2 { junctions += 1 }
    if junctions > most_junctions { return none }
    if ways != 2 or spot == block.home { ends.push_unique(spot) }
  }

  paths =
    ends.flat_map(end => ways_from(end, squares).map(next => path_on([end, next], ends, squares)))
  legs = paths.map(spots => Leg {
    spots,
    to: ends.find(spots[spots.size - 1]) else panic("a leg ends at a stop"),
    back: paths.find(spots.reversed()) else panic("a street goes both ways"),
  })

  stops = ends.map(end => Stop {
    steps_home: from_home[end],
    legs: List.filled_by(legs.size, at => Size(at)).filter(at => legs[at].spots[0] == end),
  })

  Streets { stops, legs }
}

fn ways_from(spot: Spot, squares: Map<Spot, Int>) -> List<Spot> {
  spot.neighbors().filter(next => squares.has(next))
}

// Carries on along the street as far as one of the `ends`.
fn path_on(take spots: List<Spot>, ends: [Spot], squares: Map<Spot, Int>) -> List<Spot> {
  while spots[..] is [.., behind, here] and not ends.has(here) {
    spots.push(
      ways_from(here, squares).first_where(next => next != behind) else panic("it's a dead end")
    )
  }

  spots
}

// The squares that the dog steps onto.
fn Streets.spots_of(self, segment: Segment) -> List<Spot> {
  match segment {
    :whole(leg) => @legs[leg].spots[1..]
    :spur(leg, depth) => @legs[leg].spots[1..depth + 1] + @legs[leg].spots[..depth].reversed()
  }
}

fn Streets.steps_of(self, segment: Segment) -> Size {
  match segment {
    :whole(leg) => @legs[leg].steps()
    :spur(_, depth) => 2 * depth
  }
}

// Many walks take the same segment at the same time, so its heat is only worked out once.
type Heats {
  skies: Skies,
  of_squares: Map<(Spot, Int), Int> = Map(),
  of_segments: Map<(Segment, Int), Int> = Map(),
}

fn Heats.of_square(edit self, spot: Spot, step: Int) -> Int {
  @of_squares.get_or_insert_by((spot, step), () => @skies.heat(spot, step))
}

fn Heats.of_segment(edit self, segment: Segment, steps_before: Int, streets: Streets) -> Int {
  if @of_segments.get((segment, steps_before)) is some(known) { return known }
  var total = 0
  for at, spot in streets.spots_of(segment) { total += @of_square(spot, steps_before + at + 1) }
  @of_segments[(segment, steps_before)] = total
  total
}

type Search {
  length: Int,
  heats: Heats,
  // The walk so far. Its spur, if it has one, is a step deep until the rest is known.
  taken: List<Segment> = [],
  times_at_stop: List<Int>,
  times_on_leg: List<Int>,
  best: List<Segment> = [],
  best_steps: Int = 0,
  best_heat: Int = 0,
}

// Tries every way on from a stop. `behind` is the leg that would turn straight back.
fn Search.go_on(
  edit self,
  streets: Streets,
  stop: Size,
  behind: Size?,
  steps: Int,
  has_turned: Bool,
) {
  if streets.stops[stop].steps_home == 0 { @judge(streets, steps) }
  for at in streets.stops[stop].legs {
    leg = streets.legs[at]
    turns = behind == at
    if turns and has_turned { continue }

    // Any segment steps onto the squares between the leg's ends, if there are any.
    if leg.steps() > 1 and @times_along(streets, at) == 2 { continue }
    @times_on_leg[at] += 1
    @try_segment(streets, :whole(at), leg.to, leg.back, steps, turns or has_turned)
    if leg.steps() > 1 and not turns and not has_turned {
      @try_segment(streets, :spur(at, 1), stop, at, steps, has_turned: true)
    }

    @times_on_leg[at] -= 1
  }
}

fn Search.times_along(self, streets: Streets, leg: Size) -> Int {
  @times_on_leg[leg] + @times_on_leg[streets.legs[leg].back]
}

fn Search.try_segment(
  edit self,
  streets: Streets,
  segment: Segment,
  end: Size,
  behind: Size,
  steps_before: Int,
  has_turned: Bool,
) {
  steps = steps_before + streets.steps_of(segment)
  if @times_at_stop[end] == 2 or steps + streets.stops[end].steps_home > @length { return }
  @times_at_stop[end] += 1
  @taken.push(segment)
  @go_on(streets, end, behind, steps, has_turned)
  _ = @taken.pop()
  @times_at_stop[end] -= 1
}

// A spur goes as deep as the `spare` steps allow. But a deeper one steps onto its first square
// twice, so it needs the street to itself.
fn Search.deepened(self, streets: Streets, segment: Segment, spare: Int) -> Segment {
  if segment is :spur(leg, _) and @times_along(streets, leg) == 1 {
    :spur(leg, min(1 + spare / 2, streets.legs[leg].steps() - 1))
  } else {
    segment
  }
}

// Keeps the walk so far, which is at home, if it's the longest yet, or as long and cooler.
fn Search.judge(edit self, streets: Streets, steps_taken: Int) {
  spare = @length - steps_taken
  steps = @taken.sum(segment => streets.steps_of(@deepened(streets, segment, spare)))
  if steps < @best_steps { return }

  segments = @taken.map(segment => @deepened(streets, segment, spare))
  var heat = 0, done = 0
  for segment in segments {
    heat += @heats.of_segment(segment, done, streets)
    done += streets.steps_of(segment)
    if steps == @best_steps and heat >= @best_heat { return }
  }

  (@best, @best_steps, @best_heat) = (segments, steps, heat)
}

// Returns the squares of a walk on from this one to home, beginning with the dog's own. No walk of
// up to `length` steps that doesn't pace up and down is longer, or as long and cooler. It's none if
// there are too many junctions.
pub fn exhaustive_path(walk: Walk, length: Int, reach: Reach) -> List<Spot>? {
  streets = try Streets.around(walk, length, reach)
  var search = Search {
    length,
    heats: Heats { skies: Skies(walk) },
    times_at_stop: List.filled(streets.stops.size, 0),
    times_on_leg: List.filled(streets.legs.size, 0),
  }

  search.go_on(streets, stop: 0, behind: none, steps: 0, has_turned: false)
  [walk.spot()] + search.best.flat_map(segment => streets.spots_of(segment))
}
