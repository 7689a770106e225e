// Draws the neighborhood as it is at the dog's time. A square is two columns wide, so that it looks
// square. Shade and heat have marks as well as colors, for terminals that have no color.
import extra/tui { Frame, Style }
import ./app { Layer }
import ./block { Block, Spot, Square, Surface }
import ./heat { Reading, Sky }
import ./palette { Rgb, black, rgb, white }
import ./walk { Move, Walk }
import ./wording

// The two characters that show a square, and their colors.
data Tile { glyph: Text, ink: Rgb, paper: Rgb }

table sunlit_look(surface: Surface) -> (Str, Rgb) {
  :asphalt  => ("  ", rgb(168, 160, 148))
  :brick    => ("┴┬", rgb(222, 172, 128))
  :concrete => ("· ", rgb(244, 234, 200))
  :dirt     => ("_ ", rgb(214, 190, 128))
  :grass    => (", ", rgb(156, 204, 92))
}

const shadow = rgb(18, 28, 70)
const ember = rgb(235, 60, 20)

// Hot ground glows, even once it's in shadow.
fn lit_ground(surface: Surface, reading: Reading) -> Tile {
  (glyph, sunlit) = sunlit_look(surface)
  if reading.is_sunny {
    paper = sunlit.toward(ember, reading.heat / 45)
    Tile { glyph, ink: paper.toward(black, 20), paper }
  } else {
    paper = sunlit.toward(shadow, 66).toward(ember, reading.heat / 18)
    Tile { glyph: "░░", ink: paper.toward(black, 25), paper }
  }
}

fn heat_ground(reading: Reading) -> Tile {
  paper = palette.of_heat(reading.heat)
  ink = paper.toward(if reading.heat < 450 { white } else { black }, 45)
  Tile { glyph: " {wording.heat_digit(reading.heat)}", ink, paper }
}

fn tile_at(block: Block, sky: Sky, spot: Spot, layer: Layer) -> Tile {
  match block.at(spot) {
    :open(_) | :tree(_) if layer is :heat => heat_ground(sky.reading(block, spot))
    :open(surface) => lit_ground(surface, sky.reading(block, spot))
    :tree(_) => Tile { glyph: "♣♣", ink: rgb(110, 200, 110), paper: rgb(20, 78, 44) }
    :water_stop => Tile { glyph: "W≈", ink: white, paper: rgb(30, 120, 220) }
    :home => Tile { glyph: "H⌂", ink: white, paper: rgb(0, 140, 150) }
    :building(storeys) => Tile {
      glyph: if layer is :heat { "  " } else { "{storeys}".pad_start(2) },
      ink: rgb(120, 116, 130),
      paper: rgb(16, 14, 20).toward(rgb(52, 46, 56), min(storeys * 6, 100)),
    }
    :fence => Tile { glyph: "╪╪", ink: rgb(170, 130, 90), paper: rgb(52, 40, 30) }
    :blank => Tile { glyph: "  ", ink: black, paper: black }
  }
}

// The first square to show along one side, so that `focus` is as near the middle as it can be.
fn first_shown(focus: Int, map_size: Int, room: Int) -> Int {
  (focus - room / 2).clamp(0, max(map_size - room, 0))
}

// What's drawn over a square. `arrow` is the suggested move from it, and `double_arrow` the first
// of two.
type Mark = dog | arrow(Move) | double_arrow(Move) | track

fn marks(walk: Walk, ahead: Walk?) -> Map<Spot, Mark> {
  var found = Map.of(walk.visits, visit => (visit.spot, Mark.track))
  if ahead is some(way) {
    for i in 1..way.visits.size {
      edit mark = found.get_or_insert(way.visits[i - 1].spot, :track)
      mark = if mark is :arrow(earlier) {
        :double_arrow(earlier)
      } else {
        :arrow(way.visits[i].move)
      }
    }
  }

  found[walk.spot()] = :dog
  found
}

// The single arrow and the double.
table arrow_glyphs(move: Move) -> (Str, Str) {
  :north => ("↑", "⇑")
  :east  => ("→", "⇒")
  :south => ("↓", "⇓")
  :west  => ("←", "⇐")
  :pause => ("•", "•")
}

// The tile to draw over the ground's. Only the dog's covers both of its columns, so that the light
// or the heat along a route can still be read.
fn mark_tile(mark: Mark, square: Square, ground: Tile) -> Tile {
  match mark {
    :dog => Tile { glyph: "🐕", ink: black, paper: white }
    :arrow(move) => Tile { glyph: arrow_glyphs(move).0, ink: black, paper: rgb(90, 225, 255) }
    :double_arrow(move) => Tile {
      glyph: arrow_glyphs(move).1,
      ink: black,
      paper: rgb(215, 175, 255),
    }
    :track if square is :home | :water_stop => ground
    :track => Tile { glyph: "•", ink: ground.paper.contrast(), paper: ground.paper }
  }
}

fn Tile.put(self, edit frame: Frame, column: Int, row: Int) {
  frame.put(column * 2, row, @glyph, Style { color: @ink.color(), background: @paper.color() })
}

// `ahead` is a suggested way or a plan.
pub fn draw(edit frame: Frame, walk: Walk, ahead: Walk?, layer: Layer) {
  block = walk.world.block
  sky = walk.world.sky(walk.time())
  overlay = marks(walk, ahead)
  left = first_shown(walk.spot().x, block.columns, frame.columns / 2)
  top = first_shown(walk.spot().y, block.rows, frame.rows)
  for row in 0..min(frame.rows, block.rows) {
    for column in 0..min(frame.columns / 2, block.columns) {
      spot = Spot { x: left + column, y: top + row }
      ground = tile_at(block, sky, spot, layer)
      ground.put(edit frame, column, row)
      if overlay.get(spot) is some(mark) {
        mark_tile(mark, block.at(spot), ground).put(edit frame, column, row)
      }
    }
  }
}
