// The state of the interface, and what the owner can do to it. It knows nothing about the screen.
import ./block { Block }
import ./sketch { Sketch }

pub type App { pub readonly block: Frozen<Block> }

pub fn App.new() -> App { App { block: Sketch.parse(sketch.sample).block } }
