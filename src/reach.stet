// How many steps each square is from another, by a shortest way.
import ./block { Block, Spot }

// What a plan's searches share. Both go at least as far as the plan is long.
pub data Reach { from_dog: Map<Spot, Int>, from_home: Map<Spot, Int> }

// Squares that are over `most_steps` away, or can't be walked to, are left out.
pub fn steps_from(origin: Spot, block: Block, most_steps: Int) -> Map<Spot, Int> {
  var steps = Map.of_pairs([(origin, 0)]), fringe: List<Spot> = [origin]
  for count in 1..=most_steps {
    for spot in replace(edit fringe, []) {
      for next in spot.neighbors() {
        if not block.is_walkable(next) or steps.has(next) { continue }
        steps[next] = count
        fringe.push(next)
      }
    }
  }

  steps
}
