// The state of the interface, and what the owner can do to it. It knows nothing about the screen.
import time { Date }
import ./daytime { hour }
import ./sketch { Choices, Sketch }
import ./sun { Almanac, Latitude }
import ./walk { Move, Walk, World }

const usual_latitude: Latitude = 40
const usual_start = 15 * hour

// What the map shows of the ground.
pub type Layer = light | heat

pub type App {
  pub readonly walk: Walk,
  pub readonly layer: Layer = :light,
  // A line about what has just happened.
  pub notice: Text = "",
}

// What's `chosen` on the command line comes before what the sketch says.
pub fn App.new(sketch: Sketch, chosen: Choices, today: Date) -> App {
  latitude = chosen.latitude else sketch.choices.latitude
  almanac = Almanac {
    date: chosen.date else sketch.choices.date else today,
    latitude: latitude else usual_latitude,
    noon: sketch.noon,
  }

  world = World { block: sketch.block, almanac, pace: sketch.pace }
  start = chosen.start else sketch.choices.start else usual_start
  App {
    walk: Walk.new(world, sketch.block.home, start),
    notice: if latitude is none { "The map gives no latitude, so this is 40°N." } else { "" },
  }
}

pub fn App.switch_layer(edit self) {
  @layer = if @layer is :light { :heat } else { :light }
}

pub fn App.go(edit self, move: Move) {
  if @walk.go(move) { return }
  @notice = match @walk.world.block.at(move.from(@walk.spot())) {
    :building(_) => "There's a building in the way."
    :fence => "There's a fence in the way."
    else => "Your sketch ends there."
  }
}

pub fn App.pause(edit self, minutes: Int) {
  for _ in 0..minutes { @go(:pause) }
}

pub fn App.undo(edit self) { @walk.undo() }
