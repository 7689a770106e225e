// Which squares the sun reaches. A square is judged at its center, on the ground.
import ./block { Block, Spot, tile_side }
import ./sun { Sun }

// A square on the line from some spot to the sun, and how high above the ground the line enters it.
// That's rounded down, which changes nothing, since all that casts a shadow is whole meters high.
data Crossing { dx: i32, dy: i32, meters: u8 }

// The line to the sun crosses the same squares, relative to its start, wherever it starts. So it's
// traced once and used for the whole map.
pub type Beam { is_day: Bool, crossings: List<Crossing> }

// A share of 1, in fixed point.
const whole = 1 << 32

pub fn Beam.toward(sun: Sun, block: Block) -> Beam {
  if not sun.is_up() { return Beam { is_day: false, crossings: [] } }

  // The meters that the line climbs as it crosses one column, and one row. One is infinite if the
  // line runs straight along the other.
  rise = F64(block.square_meters) * sun.up
  per_column = rise / sun.east.abs()
  per_row = rise / sun.north.abs()

  // It ends once it's above all that's on the map, or has left the map wherever it started.
  top = F64(block.tallest_meters)
    .min_ignoring_nan(F64(block.columns) * per_column)
    .min_ignoring_nan(F64(block.rows) * per_row)

  // Each square is a column or a row on from the last, and the columns take a steady share.
  sideways = sun.east.abs() + sun.north.abs()
  column_share = (sun.east.abs() / sideways * F64(whole)).to_int_clamped(0, whole)
  count = (top * sideways / rise).to_int_clamped(0, block.columns + block.rows) + 2
  (eastward, southward) =
    (if sun.east > 0.0 { 1 } else { -1 }, if sun.north > 0.0 { -1 } else { 1 })
  crossings = List.filled_by(count, at => {
    columns = (at * column_share + whole / 2) / whole
    rows = at - columns
    (by_column, by_row) = ((F64(columns) - 0.5) * per_column, (F64(rows) - 0.5) * per_row)
    height = if by_column > by_row { by_column } else { by_row }
    Crossing {
      dx: i32(columns * eastward),
      dy: i32(rows * southward),
      meters: u8(height.to_int_clamped(0, 255)),
    }
  })

  Beam { is_day: true, crossings }
}

fn Crossing.from(self, spot: Spot) -> Spot { Spot { x: spot.x + @dx, y: spot.y + @dy } }

// The line only climbs, so a part of it that begins above all that's near can be passed over.
pub fn Beam.reaches(self, block: Block, spot: Spot) -> Bool {
  if not @is_day { return false }
  for start in 0..@crossings.size by tile_side {
    first = @crossings[start].from(spot)
    if not block.has(first) { break }
    if block.tallest_near(first) <= @crossings[start].meters { continue }
    for crossing in @crossings[start..].first_items(tile_side) {
      if block.meters_at(crossing.from(spot)) > crossing.meters { return false }
    }
  }

  true
}
