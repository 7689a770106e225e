// The neighborhood: a grid of squares, with north at the top.

pub data Spot { x: Int, y: Int }

// To the north, east, south and west.
pub fn Spot.neighbors(self) -> [Spot; 4] {
  [
    Spot { x: @x, y: @y - 1 },
    Spot { x: @x + 1, y: @y },
    Spot { x: @x, y: @y + 1 },
    Spot { x: @x - 1, y: @y },
  ]
}

pub type Surface = asphalt | brick | concrete | dirt | grass

// The map writes these as 1 to 9, and then a to z.
pub type Storeys = Int where 1 <= it <= 35

pub type Square =
  | open(Surface)
  | tree(Surface)
  | water_stop
  | home
  | building(Storeys)
  | fence
  | blank

pub fn Square.from_symbol(symbol: Char) -> Square? {
  match symbol {
    '#' => :open(:asphalt)
    '%' => :open(:brick)
    '.' => :open(:concrete)
    '_' => :open(:dirt)
    ',' => :open(:grass)
    'T' => :tree(:concrete)
    'Y' => :tree(:grass)
    'W' => :water_stop
    'H' => :home
    '=' => :fence
    ' ' => :blank
    '1'..='9' | 'a'..='z' => :building(try Storeys.of(try symbol.to_digit(36)))
    else => none
  }
}

// What a dog would stand on here, or none if it can't.
pub fn Square.surface(self) -> Surface? {
  match self {
    :open(surface) | :tree(surface) => surface
    :water_stop | :home => :concrete
    :building(_) | :fence | :blank => none
  }
}

const storey_meters = 3
const tree_meters = 8

// A tree's crown is taken to fill its square. Fences let the sun through.
pub fn Square.height_meters(self) -> Int {
  match self {
    :building(storeys) => storeys * storey_meters
    :tree(_) => tree_meters
    :open(_) | :water_stop | :home | :fence | :blank => 0
  }
}

// The length of a square's side.
pub type SquareMeters = Int where 1 <= it <= 1000

pub const tile_side = 16

pub type Block {
  pub readonly columns: Size,
  pub readonly rows: Size,
  pub readonly home: Spot,
  pub readonly square_meters: SquareMeters,
  pub readonly tallest_meters: Int,
  grid: List<List<Square>>,
  // Each square's height in meters, since casting shadows reads little else.
  heights: List<List<u8>>,
  // The height of the tallest thing in each tile of squares and the eight around it, by rows.
  skyline: List<List<Int>>,
}

pub type MapError = unknown_symbol(Spot, Char) | second_home(Spot) | no_home

pub fn Block.from_rows(rows: [Str], square_meters: SquareMeters = 5) -> Block {
  columns = rows.map(row => row.char_count()).max() else fail MapError.no_home
  var grid = List<List<Square>>()
  var home: Spot? = none
  var tallest_meters = 0
  for y, row in rows {
    var squares = List<Square>()
    for x, symbol in row.char_list() {
      spot = Spot { x, y }
      square = Square.from_symbol(symbol) else fail MapError.unknown_symbol(spot, symbol)
      if square is :home {
        if home is not none { fail MapError.second_home(spot) }
        home = spot
      }

      squares.push(square)
      tallest_meters = max(tallest_meters, square.height_meters())
    }

    grid.push(squares)
  }

  Block {
    columns,
    rows: rows.size,
    home: home else fail MapError.no_home,
    square_meters,
    tallest_meters,
    heights: grid.map(row => row.map(square => u8(square.height_meters()))),
    skyline: skyline_of(grid),
    grid,
  }
}

fn skyline_of(grid: [List<Square>]) -> List<List<Int>> {
  // The last row of tiles is spare, so that every row of squares has one below it.
  var skyline = List.filled(grid.size / tile_side + 2, List<Int>())
  for y, row in grid {
    for x in 0..row.size by tile_side {
      meters = row[x..].first_items(tile_side).map(square => square.height_meters()).max() else 0
      (tile_x, tile_y) = (x / tile_side, y / tile_side)
      for edit tiles in skyline[max(tile_y - 1, 0)..tile_y + 2] {
        tiles.grow_to(tile_x + 2, 0)
        for edit tallest in tiles[max(tile_x - 1, 0)..tile_x + 2] { tallest = max(tallest, meters) }
      }
    }
  }

  skyline
}

// Nothing within `tile_side` squares of this one, which is on the map, is taller than this.
pub fn Block.tallest_near(self, spot: Spot) -> Int {
  @skyline[spot.y / tile_side].get(spot.x / tile_side) else 0
}

pub fn Block.has(self, spot: Spot) -> Bool { 0 <= spot.x < @columns and 0 <= spot.y < @rows }

// Everything beyond the map's edge, or past the end of a short row, is blank.
pub fn Block.at(self, spot: Spot) -> Square {
  row = @grid.get(spot.y) else return :blank
  row.get(spot.x) else :blank
}

pub fn Block.meters_at(self, spot: Spot) -> u8 {
  row = @heights.get(spot.y) else return 0
  row.get(spot.x) else 0
}

pub fn Block.is_walkable(self, spot: Spot) -> Bool { @at(spot).surface() is not none }
