// The state of the interface, and what the owner can do to it. It knows nothing about the screen.
import time { Date }
import ./daytime { Time, day, hour }
import ./sketch { Choices, Sketch }
import ./sun { Almanac, Degrees, Latitude }
import ./walk { Move, Walk, World }
import ./way { Advice, Goal }

const usual_latitude: Latitude = 40
const usual_start = 15 * hour

// What the map shows of the ground.
pub type Layer = light | heat

pub type App {
  pub readonly walk: Walk,
  pub readonly layer: Layer = :light,
  // While this is shown, it keeps up with the walk.
  pub readonly advice: Advice? = none,
  pub is_time_lapse: Bool = false,
  // A line about what has just happened.
  pub notice: Text = "",
}

// What's `chosen` on the command line comes before what the sketch says.
pub fn App.new(sketch: Sketch, chosen: Choices, today: Date) -> App {
  latitude = chosen.latitude else sketch.choices.latitude
  almanac = Almanac {
    date: chosen.date else sketch.choices.date else today,
    latitude: latitude else usual_latitude,
    noon: sketch.noon,
  }

  world = World { block: sketch.block, almanac, pace: sketch.pace }
  start = chosen.start else sketch.choices.start else usual_start
  App {
    walk: Walk.new(world, sketch.block.home, start),
    notice: if latitude is none { "The map gives no latitude, so this is 40°N." } else { "" },
  }
}

pub fn App.switch_layer(edit self) {
  @layer = if @layer is :light { :heat } else { :light }
}

// Every change to the walk ends with this.
fn App.refresh_advice(edit self) {
  goal = @advice?.goal else return
  @advise(goal)
}

pub fn App.go(edit self, move: Move) {
  if @walk.go(move) { return @refresh_advice() }
  @notice = match @walk.world.block.at(move.from(@walk.spot())) {
    :building(_) => "There's a building in the way."
    :fence => "There's a fence in the way."
    else => "Your sketch ends there."
  }
}

pub fn App.pause(edit self, minutes: Int) {
  for _ in 0..minutes { _ = @walk.go(:pause) }
  @refresh_advice()
}

pub fn App.undo(edit self) {
  @walk.undo()
  @refresh_advice()
}

// Takes the same moves again under another sun.
fn App.rewalk(edit self, almanac: Almanac, start: Time) {
  @walk = Walk.along(World { ..@walk.world, almanac }, @walk.origin, start, @walk.moves())
  @refresh_advice()
}

// The start goes round the clock, and stays on the same date.
pub fn App.shift_start(edit self, seconds: Int) {
  @rewalk(@walk.world.almanac, (@walk.start + seconds).floor_mod(day))
}

pub fn App.shift_date(edit self, months: Int = 0, days: Int = 0) {
  date = @walk.world.almanac.date.plus_months(months)?.plus_days(days) else {
    @notice = "The calendar ends there."
    return
  }

  @rewalk(Almanac { ..@walk.world.almanac, date }, @walk.start)
}

// This stops at the poles.
pub fn App.shift_latitude(edit self, degrees: Degrees) {
  latitude = (@walk.world.almanac.latitude + degrees).clamp(-90, 90)
  @rewalk(Almanac { ..@walk.world.almanac, latitude }, @walk.start)
}

fn App.advise(edit self, goal: Goal) {
  @advice = none
  advice = way.advise(@walk, goal) else {
    @notice = "There's no way {goal.phrase} from here."
    return
  }

  if advice.cool.visits.is_empty() { @notice = goal.arrival } else { @advice = advice }
}

pub fn App.toggle_advice(edit self, goal: Goal) {
  if @advice?.goal == goal { @dismiss_advice() } else { @advise(goal) }
}

pub fn App.dismiss_advice(edit self) { @advice = none }

pub fn App.follow_advice(edit self) {
  advice = @advice else return
  for move in advice.cool.moves() { _ = @walk.go(move) }
  @refresh_advice()
}
