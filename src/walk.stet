// A walk: the dog's moves, and what it finds on each square when it gets there.
part proofs/walk

import ./block { Block, Spot }
import ./daytime { Time }
import ./heat { Heat, Reading, Sky }
import ./sun { Almanac }

pub table Move | dx: Int | dy: Int | letter: Char {
  north        | 0       | -1      | 'N'
  east         | 1       | 0       | 'E'
  south        | 0       | 1       | 'S'
  west         | -1      | 0       | 'W'
  pause        | 0       | 0       | 'P'
}

pub fn Move.from(self, spot: Spot) -> Spot { Spot { x: spot.x + @dx, y: spot.y + @dy } }

pub spec fn leads(move: Move, from: Spot, to: Spot) -> Bool {
  to.x == from.x + move.dx and to.y == from.y + move.dy
}

const pause_seconds = 60

// The seconds that the dog takes to cross a square.
pub type Pace = Int where 1 <= it <= 3600

pub const fewest_minutes = 5
pub const most_minutes = 120

// How long the dog needs to be out.
pub type Minutes = Int where fewest_minutes <= it <= most_minutes

// All that a walk depends on, apart from its moves and where and when it starts.
pub data World { block: Frozen<Block>, almanac: Almanac, pace: Pace }

pub fn World.seconds_for(self, move: Move) -> Int {
  if move is :pause { pause_seconds } else { @pace }
}

pub fn World.sky(self, time: Time) -> Sky { Sky.at(@block, @almanac, time) }

pub fn World.reading(self, spot: Spot, time: Time) -> Reading { @sky(time).reading(@block, spot) }

// This is only for claims, and is never none when it runs. But `Sky.heat` can panic, so the prover
// won't assume that a call of it has an answer. Being optional lets a claim say that it has one.
pub fn World.known_heat(self, spot: Spot, time: Time) -> Heat? { @sky(time).heat(@block, spot) }

// Where and when a move ends, and what the dog finds there.
pub data Visit { move: Move, spot: Spot, time: Time, reading: Reading }

pub type Walk {
  pub readonly world: World,
  pub readonly origin: Spot,
  pub readonly start: Time,
  pub readonly visits: List<Visit>,
}
  // The dog moves a square at a time, and only over ground that it can walk on.
  claim every i, visit in @visits {
    leads(visit.move, if i == 0 { @origin } else { @visits[i - 1].spot }, visit.spot)
      and @world.block.is_walkable(visit.spot)
  }
  // It reaches a square one pace after the last, and a pause takes a minute.
  claim every i, visit in @visits {
    visit.time
      == (if i == 0 { @start } else { @visits[i - 1].time })
        + (if visit.move is :pause { 60 } else { @world.pace })
  }
  // Each square is judged at the time that the dog reaches it.
  claim every visit in @visits { visit.reading == @world.reading(visit.spot, visit.time) }
  // This adds that working out the heat alone has an answer there, which the prover can't tell from
  // the claim above. The searches only ask for heat, and their proofs fail without it.
  claim every visit in @visits {
    @world.known_heat(visit.spot, visit.time) == visit.reading.heat
  }

pub fn Walk.new(world: World, origin: Spot, start: Time) -> Walk {
  Walk { world, origin, start, visits: [] }
}

// Makes the moves in order, and stops short at the first that's blocked.
pub fn Walk.along(world: World, origin: Spot, start: Time, moves: [Move]) -> Walk {
  claim identical(result.world, world) and result.origin == origin and result.start == start
  claim result.visits.size <= moves.size
  claim every i, visit in result.visits { visit.move == moves[i] }
  claim if moves.get(result.visits.size) is some(next) {
    not world.block.is_walkable(next.from(result.spot()))
  }

  var walk = Walk.new(world, origin, start)
  for move in moves {
    if not walk.go(move) { break }
  }

  walk
}

// Other moves, from this walk's start and under its sun.
pub fn Walk.with_moves(self, moves: [Move]) -> Walk { Walk.along(@world, @origin, @start, moves) }

// Whether `repeat` is the whole of `route`: the same moves onto the same squares, each as long
// after the start.
pub spec fn is_repeat(repeat: Walk, route: Walk) -> Bool {
  repeat.origin == route.origin
    and repeat.visits.size == route.visits.size
    and every i, visit in repeat.visits {
      visit.move == route.visits[i].move
        and visit.spot == route.visits[i].spot
        and visit.time - repeat.start == route.visits[i].time - route.start
    }
}

// The same walk on the same map, under another sun.
pub fn Walk.again(self, almanac: Almanac, start: Time) -> Walk {
  claim identical(result.world, World { ..@world, almanac }) and result.start == start
  claim is_repeat(result, self)

  world = World { ..@world, almanac }
  visits = @visits.map(visit => {
    time = start + (visit.time - @start)
    Visit { ..visit, time, reading: world.reading(visit.spot, time) }
  })

  Walk { world, origin: @origin, start, visits }
}

pub fn Walk.spot(self) -> Spot { @visits.last()?.spot else @origin }

pub fn Walk.time(self) -> Time { @visits.last()?.time else @start }

pub fn Walk.moves(self) -> List<Move> { @visits.map(visit => visit.move) }

// Returns false if something is in the way.
pub fn Walk.go(edit self, move: Move) -> Bool {
  claim result == @world.block.is_walkable(move.from((old self).spot()))
  claim if result { @moves() == (old self).moves() + [move] } else { @visits == old @visits }

  spot = move.from(@spot())
  if not @world.block.is_walkable(spot) { return false }
  time = @time() + @world.seconds_for(move)
  @visits.push(Visit { move, spot, time, reading: @world.reading(spot, time) })
  true
}

// The rest of this walk, from where and when its first move ends.
pub fn Walk.after_first(self) -> Walk {
  require not @visits.is_empty()

  Walk { world: @world, origin: @visits[0].spot, start: @visits[0].time, visits: @visits[1..] }
}

// This walk, and then another that begins where and when it ends.
pub fn Walk.then(self, next: Walk) -> Walk {
  proved require identical(next.world, @world) and next.origin == @spot() and next.start == @time()

  Walk { ..self, visits: @visits + next.visits }
}

pub fn Walk.undo(edit self) { _ = @visits.pop() }
