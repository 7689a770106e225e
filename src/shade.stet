// Which squares the sun reaches. A square is judged at its center, on the ground.
import ./block { Block, Spot, tile_side }
import ./sun { Sun }

// A square on the line from some spot to the sun, and how high above the ground the line enters it.
// That's rounded down, which changes nothing, since all that casts a shadow is whole meters high.
data Crossing { dx: i32, dy: i32, meters: u8 }

// The line to the sun crosses the same squares, relative to its start, wherever it starts. So it's
// traced once and used for the whole map.
pub type Beam { is_day: Bool, crossings: List<Crossing> }

pub fn Beam.toward(sun: Sun, block: Block) -> Beam {
  if not sun.is_up() { return Beam { is_day: false, crossings: [] } }
  ray = Ray.toward(sun, block)
  Beam {
    is_day: true,
    crossings: List.filled_by(ray.squares_to_trace(block), at => ray.crossing(at)),
  }
}

// A share of 1, in fixed point.
const whole = 1 << 32

// These ranges spare `Ray.crossing` some guards. Most of a sky's time is spent there.
type Share = Int where 0 <= it <= whole
type Sign = Int where -1 <= it <= 1

// The line from the center of a square to the sun.
data Ray {
  eastward: Sign,
  southward: Sign,
  // The meters that it climbs as it crosses one column, and one row. One is infinite if it runs
  // straight along the other.
  per_column: F64,
  per_row: F64,
  // It crosses `sideways` columns and rows, taken together, while it climbs `rise` meters.
  sideways: F64,
  rise: F64,
  // The share of those that are columns.
  column_share: Share,
}

fn Ray.toward(sun: Sun, block: Block) -> Ray {
  (sideways, rise) = (sun.east.abs() + sun.north.abs(), F64(block.square_meters) * sun.up)
  Ray {
    eastward: if sun.east > 0.0 { 1 } else { -1 },
    southward: if sun.north > 0.0 { -1 } else { 1 },
    per_column: rise / sun.east.abs(),
    per_row: rise / sun.north.abs(),
    sideways,
    rise,
    column_share: (sun.east.abs() / sideways * F64(whole)).to_int_clamped(0, whole),
  }
}

// It can stop once it's above all that's on the map, or has left the map wherever it started.
fn Ray.squares_to_trace(self, block: Block) -> Size {
  top = F64(block.tallest_meters)
    .min_ignoring_nan(F64(block.columns) * @per_column)
    .min_ignoring_nan(F64(block.rows) * @per_row)
  crossed = (top * @sideways / @rise).to_int_clamped(0, block.columns + block.rows)

  // One more is the square that it starts on. The other is because it starts at the center, and so
  // has a lead of half a column and half a row.
  crossed + 2
}

// The most that a Crossing's `meters` can hold. The tallest building has 105, so a line that's any
// higher than this clears it just the same.
const above_everything = 255

// Square 0 is the one that the line starts on, and each other is a column or a row on from the
// last.
fn Ray.crossing(self, at: Size) -> Crossing {
  columns = (at * @column_share + whole / 2) / whole
  rows = at - columns

  // It's in the square once it has passed the near edges of both its column and its row. For
  // square 0 that comes out below the ground, and counts as on it.
  (by_column, by_row) = ((F64(columns) - 0.5) * @per_column, (F64(rows) - 0.5) * @per_row)
  height = if by_column > by_row { by_column } else { by_row }
  Crossing {
    dx: i32(columns * @eastward),
    dy: i32(rows * @southward),
    meters: u8(height.to_int_clamped(0, above_everything)),
  }
}

fn Crossing.from(self, spot: Spot) -> Spot { Spot { x: spot.x + @dx, y: spot.y + @dy } }

// The line only climbs, so a part of it that begins above all that's near can be passed over.
pub fn Beam.reaches(self, block: Block, spot: Spot) -> Bool {
  if not @is_day { return false }
  for start in 0..@crossings.size by tile_side {
    first = @crossings[start].from(spot)
    if not block.has(first) { break }
    if block.tallest_near(first) <= @crossings[start].meters { continue }
    for crossing in @crossings[start..].first_items(tile_side) {
      if block.meters_at(crossing.from(spot)) > crossing.meters { return false }
    }
  }

  true
}
