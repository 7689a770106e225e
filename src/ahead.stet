// The way ahead that's shown on the map. There's only ever one: a suggestion or a plan.
import ./plan { completes }
import ./situation { Situation, set_out_alike }
import ./walk { Move, Walk }
import ./way { Suggestion }

pub type Ahead = suggestion(Suggestion) | plan(Walk)

// Either kind is for this map and this sun, starts where and when the dog stands, and has a step to
// take. A suggestion is for her `avoid`. A plan ends at home, doesn't overrun her minutes and never
// paces up and down.
pub spec fn carries_on(ahead: Ahead, now: Situation) -> Bool {
  match ahead {
    :suggestion(suggestion) =>
      way.suits(suggestion, now.walk, now.avoid) and suggestion.way.visits.size > 0
    :plan(rest) => completes(rest, now.walk, now.minutes)
  }
}

pub fn Ahead.way(self) -> read Walk {
  match self {
    :suggestion(suggestion) => suggestion.way
    :plan(rest) => rest
  }
}

pub fn Ahead.next_move(self) -> Move { @way().visits[0].move }

// Whether it has to be found afresh after this change. A Walk includes its map and its sun.
pub fn Ahead.is_spoiled(self, before: Situation, after: Situation) -> Bool {
  match self {
    :suggestion(_) => after.avoid != before.avoid or after.walk != before.walk
    :plan(_) => after.minutes != before.minutes or after.walk != before.walk
  }
}

// What's left of it once the dog has taken its first step, unless that was its last.
pub fn Ahead.after_step(self, before: Situation, after: Situation) -> Ahead? {
  proved require carries_on(self, before) and set_out_alike(after.walk, before.walk)
  proved require after.walk.visits == before.walk.visits + @way().visits[..1]

  if @way().visits.size == 1 { return none }
  match self {
    :suggestion(suggestion) => :suggestion(suggestion.after_step(after.walk, after.avoid))
    :plan(rest) => :plan(plan.after_step(rest))
  }
}
