// Her walk, with what has to be kept in step with it, and what she wants of the rest.
//
// A change that could spoil a suggestion or a plan gives a new Situation, to compare with the old.
import time { Date }
import ./daytime { Time }
import ./heat { Avoid }
import ./saved_route { SavedRoute }
import ./sketch { Sketch }
import ./sun { Almanac, Latitude }
import ./walk { Minutes, Move, Walk, World, same_moves_end_alike }

pub type Situation {
  pub readonly walk: Walk,
  // The rest of the walk, if a new map has cut it short. Reading the map again tries it again.
  pub readonly cut_off: List<Move>,
  pub readonly saved: SavedRoute,
  pub readonly minutes: Minutes,
  // Only the file sets this.
  pub readonly avoid: Avoid?,
}
  // The walk and the saved route both leave home at the same time, on the same map and day.
  claim @walk.origin == @walk.world.block.home
  claim if @saved is :fits(route) { set_out_alike(route, @walk) }
  // The walk goes as far as the map lets it.
  claim stops_at(@walk, @cut_off)

pub spec fn set_out_alike(a: Walk, b: Walk) -> Bool {
  identical(a.world, b.world) and a.origin == b.origin and a.start == b.start
}

spec fn stops_at(walk: Walk, rest: [Move]) -> Bool {
  if rest.first() is some(next) { not walk.world.block.is_walkable(next.from(walk.spot())) }
}

// Tries her moves, and the sketch's route, on the sketch's map.
pub fn Situation.new(
  sketch: Sketch,
  date: Date,
  latitude: Latitude,
  start: Time,
  minutes: Minutes,
  moves: [Move] = [],
) -> Situation {
  almanac = Almanac { date, latitude, noon: sketch.noon }
  world = World { block: sketch.block, almanac, pace: sketch.pace }
  walk = Walk.along(world, sketch.block.home, start, moves)
  Situation {
    cut_off: moves[walk.visits.size..],
    saved: SavedRoute(sketch.route, beside: walk),
    walk,
    minutes,
    avoid: sketch.avoid,
  }
}

// Her moves, with any that are cut off.
pub fn Situation.all_moves(self) -> List<Move> { @walk.moves() + @cut_off }

pub fn Situation.is_cut_short(self) -> Bool { not @cut_off.is_empty() }

// What was cut off is forgotten, unless the moves are the same.
pub fn Situation.with_walk(self, take walk: Walk) -> Situation {
  proved require set_out_alike(walk, @walk)

  proof same_moves_end_alike(walk, @walk)
  cut_off: List<Move> = if walk.moves() == @walk.moves() { @cut_off } else { [] }
  Situation { ..self, walk, cut_off }
}

// The same moves under another sun.
pub fn Situation.with_sun(self, almanac: Almanac, start: Time) -> Situation {
  Situation { ..self, walk: @walk.again(almanac, start), saved: @saved.again(almanac, start) }
}

pub fn Situation.with_minutes(self, minutes: Minutes) -> Situation { Situation { ..self, minutes } }

pub fn Situation.mark_saved(edit self) { @saved = :fits(copy @walk) }
