// Draws the neighborhood. A square is two columns wide, so that it looks square.
import extra/tui { Color, Frame, Style }
import ./block { Block, Spot, Square, Surface }

data Rgb { red: u8, green: u8, blue: u8 }

fn rgb(red: u8, green: u8, blue: u8) -> Rgb { Rgb { red, green, blue } }

fn Rgb.color(self) -> Color { :rgb(@red, @green, @blue) }

fn Rgb.toward(self, other: Rgb, percent: Int) -> Rgb {
  rgb(
    mix(@red, other.red, percent),
    mix(@green, other.green, percent),
    mix(@blue, other.blue, percent),
  )
}

fn mix(from: Int, to: Int, percent: Int) -> u8 { u8(from + (to - from) * percent / 100) }

const black = rgb(0, 0, 0)
const white = rgb(255, 255, 255)

table surface_look(surface: Surface) -> (Str, Rgb) {
  :asphalt  => ("  ", rgb(150, 144, 136))
  :brick    => ("┴┬", rgb(214, 160, 120))
  :concrete => ("· ", rgb(236, 226, 196))
  :dirt     => ("_ ", rgb(208, 182, 124))
  :grass    => (", ", rgb(150, 196, 92))
}

// The two characters that show a square, and their colors.
data Tile { glyph: Text, ink: Rgb, paper: Rgb }

fn tile(square: Square) -> Tile {
  match square {
    :open(surface) => {
      (glyph, paper) = surface_look(surface)
      Tile { glyph, ink: paper.toward(black, 20), paper }
    }
    :tree(_) => Tile { glyph: "♣♣", ink: rgb(110, 200, 110), paper: rgb(20, 78, 44) }
    :water_stop => Tile { glyph: "W≈", ink: white, paper: rgb(30, 120, 220) }
    :home => Tile { glyph: "H⌂", ink: white, paper: rgb(150, 60, 170) }
    :building(storeys) => Tile {
      glyph: "{storeys}".pad_start(2),
      ink: rgb(120, 116, 130),
      paper: rgb(16, 14, 20).toward(rgb(60, 54, 70), min(storeys * 6, 100)),
    }
    :fence => Tile { glyph: "╪╪", ink: rgb(170, 130, 90), paper: rgb(52, 40, 30) }
    :blank => Tile { glyph: "  ", ink: black, paper: black }
  }
}

// The first square to show along one side, so that `focus` is as near the middle as it can be.
fn first_shown(focus: Int, map_size: Int, room: Int) -> Int {
  (focus - room / 2).clamp(0, max(map_size - room, 0))
}

pub fn draw(edit frame: Frame, block: Block) {
  left = first_shown(block.home.x, block.columns, frame.columns / 2)
  top = first_shown(block.home.y, block.rows, frame.rows)
  for row in 0..min(frame.rows, block.rows) {
    for column in 0..min(frame.columns / 2, block.columns) {
      shown = tile(block.at(Spot { x: left + column, y: top + row }))
      style = Style { color: shown.ink.color(), background: shown.paper.color() }
      frame.put(column * 2, row, shown.glyph, style)
    }
  }
}
