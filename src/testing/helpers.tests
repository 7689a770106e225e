// Suns, worlds and walks that the tests of several modules share.
import time { Date }
import ../app { App }
import ../block { Block }
import ../daytime { Time }
import ../sketch { Choices, Sketch }
import ../sun { Almanac, Latitude }
import ../walk { Move, Pace, Walk, World }
import ../way { Suggestion }

pub fn almanac(date: Str = "2027-07-15", latitude: Latitude = 34) -> Almanac {
  Almanac { date: Date.parse(date) else panic("not a date"), latitude }
}

pub fn world_of(rows: [Str], when: Almanac = almanac(), pace: Pace = 10) -> World {
  World { block: Frozen.of(Block.from_rows(rows)), almanac: when, pace }
}

// At the equator on an equinox, the sun runs along the map's rows.
pub fn equinox() -> Almanac { almanac("2027-03-20", 0) }

pub fn moves_of(letters: Str) -> List<Move> {
  letters.char_list()
    .map(letter => Move.all.first_where(move => move.letter == letter) else panic("not a move"))
}

pub fn walk_of(world: World, start: Time, letters: Str) -> Walk {
  Walk.along(world, world.block.home, start, moves_of(letters))
}

// A small block with some of everything.
pub fn mixed_block() -> World { world_of(["4..T,,", ".##.Y,", ".#H.2W", "%%_=6.", "..#..."]) }

// What a random block is made of.
pub table Ground | symbol: Str {
  asphalt        | "#"
  concrete       | "."
  grass          | ","
  tree           | "T"
  tower          | "9"
}

pub fn app_of(text: Str) -> App { App.new(Sketch.parse(text), Choices {}, almanac().date) }

// A walk from home on this sketch.
pub fn walk_on(text: Str, start: Time, letters: Str) -> Walk {
  walk_of(app_of(text).now.walk.world, start, letters)
}

pub fn suggestion_in(app: App) -> Suggestion? {
  if app.ahead is some(:suggestion(suggestion)) { suggestion } else { none }
}

pub fn plan_in(app: App) -> Walk? {
  if app.ahead is some(:plan(rest)) { rest } else { none }
}
