// The state of the interface, and what the owner can do to it. It knows nothing about the screen.
import ./block { Block }

const sample_map: Str = embed "sample.txt"

pub type App { pub readonly block: Block }

pub fn App.new() -> App { App { block: Block.from_rows(sample_map.lines()) } }
