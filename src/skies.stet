// The sky as the dog ends each step of a way on from its walk. The first step is number 1.
import ./block { Spot }
import ./heat { Heat, Sky }
import ./walk { Walk }

pub fn sky_of_step(walk: Walk, step: Int) -> Sky {
  walk.world.sky(walk.time() + step * walk.world.pace)
}

// A sky takes far longer to work out than a square's heat under it, so a search that comes back to
// the same steps keeps theirs here.
pub type Skies { pub readonly walk: Walk, known: List<Sky> = [] }
  claim every i, sky in @known {
    known_sky(@walk, i + 1) is some(right) and identical(sky, right)
  }

pub fn Skies.new(take walk: Walk) -> Skies { Skies { walk } }

pub fn Skies.heat(edit self, spot: Spot, step: Size) -> Heat {
  claim heat_of_step(@walk, spot, step) == result

  while @known.size < step { @known.push(sky_of_step(@walk, @known.size + 1)) }
  @known[step - 1].heat(@walk.world.block, spot)
}

// These two are only for claims. They work out a step's time for themselves, so that a slip in the
// code above is caught. See `World.known_heat` for why they're optional.
fn known_sky(walk: Walk, step: Size) -> Sky? {
  walk.world.sky(walk.time() + step * walk.world.pace)
}

pub fn heat_of_step(walk: Walk, spot: Spot, step: Size) -> Heat? {
  walk.world.known_heat(spot, walk.time() + step * walk.world.pace)
}
