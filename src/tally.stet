// Adds up a walk.
import ./heat { Avoid, is_hot }
import ./walk { Visit, Walk }

// Each square's heat, times the seconds that the dog spends on it. Routes are ranked by this.
pub type Load = Int

pub spec fn exact_load(walk: Walk) -> Int {
  walk.visits.sum(
    visit => visit.reading.heat * if visit.move is :pause { 60 } else { walk.world.pace }
  )
}

pub fn load_of(walk: Walk) -> Load {
  claim result == exact_load(walk)

  walk.visits.sum(visit => visit.reading.heat * walk.world.seconds_for(visit.move))
}

// The steps onto ground that's shown as `avoid` or more, when the dog gets there.
pub spec fn exact_hot_steps(walk: Walk, avoid: Avoid?) -> Int {
  level = avoid else return 0
  walk.visits.count(visit => visit.move is not :pause and visit.reading.heat.ceil_div(10) >= level)
}

pub fn hot_steps_of(walk: Walk, avoid: Avoid?) -> Size {
  claim result == exact_hot_steps(walk, avoid)

  walk.visits.count(visit => visit.move is not :pause and is_hot(visit.reading.heat, avoid))
}

// A pause isn't a step. `stretches` has the length of each run of sunny steps.
pub data Exposure { sunny_steps: Size, shaded_steps: Size, stretches: List<Size> }

pub fn exposure_of(visits: [Visit]) -> Exposure {
  // Sunny and shaded steps add up exactly to the route's length.
  claim result.sunny_steps + result.shaded_steps == visits.count(visit => visit.move is not :pause)
  claim result.sunny_steps
    == visits.count(visit => visit.move is not :pause and visit.reading.is_sunny)

  // The stretches hold as many steps as were sunny, and none is empty.
  claim result.stretches.sum() == result.sunny_steps
  claim every steps in result.stretches { steps > 0 }

  var sunny_steps = 0, shaded_steps = 0, stretches = List<Size>(), run = 0
  for visit in visits {
    if visit.move is :pause { continue }
    if visit.reading.is_sunny {
      sunny_steps += 1
      run += 1
    } else {
      shaded_steps += 1
      if run > 0 { stretches.push(run) }
      run = 0
    }
  }

  if run > 0 { stretches.push(run) }
  Exposure { sunny_steps, shaded_steps, stretches }
}

pub fn Exposure.steps(self) -> Size { @sunny_steps + @shaded_steps }

pub data Water { stops: Size, longest_dry_seconds: Int }

// The dog sets out watered, and drinks whenever it steps onto or pauses at a water stop or home.
pub fn water_of(walk: Walk) -> Water {
  var stops = 0, longest_dry_seconds = 0, last_drink = walk.start
  for visit in walk.visits {
    square = walk.world.block.at(visit.spot)
    has_water = square is :water_stop | :home
    if not (has_water and visit.move is :pause) {
      longest_dry_seconds = max(longest_dry_seconds, visit.time - last_drink)
    }

    if has_water { last_drink = visit.time }
    if square is :water_stop and visit.move is not :pause { stops += 1 }
  }

  Water { stops, longest_dry_seconds }
}
