// The saved route, as it would go on the map that's shown.
import ./daytime { Time }
import ./sun { Almanac }
import ./walk { Move, Walk }

// Part of a route would rank as cooler than the whole, so one that's blocked isn't used at all.
// `blocked` has the number of the move, counting from 1.
pub type SavedRoute = missing | blocked(Int) | fits(Walk)

// Tries these moves from the walk's start, and under its sun.
pub fn SavedRoute.new(moves: [Move], beside: Walk) -> SavedRoute {
  if moves.is_empty() { return :missing }
  route = beside.with_moves(moves)
  if route.visits.size < moves.size { :blocked(route.visits.size + 1) } else { :fits(route) }
}

pub fn SavedRoute.walk(self) -> read Walk? {
  if self is :fits(route) { route } else { none }
}

// The same route under another sun.
pub fn SavedRoute.again(self, almanac: Almanac, start: Time) -> SavedRoute {
  if self is :fits(route) { :fits(route.again(almanac, start)) } else { self }
}

pub fn SavedRoute.why_not_used(self) -> Text {
  match self {
    :missing => "There's no saved route yet. Walk one, and press s."
    :blocked(move) => "The saved route is blocked at move {move} on this map, so it's left out."
    :fits(_) => panic("a route that fits is used")
  }
}
