// Which squares the sun reaches. A square is judged at its center, on the ground.
import ./block { Block, Spot, tile_side }
import ./sun { Sun }

// A square on the line from some spot to the sun, and how high above the ground the line enters it.
data Crossing { dx: Int, dy: Int, meters: F64 }

// The line to the sun crosses the same squares, relative to its start, wherever it starts. So it's
// traced once and used for the whole map.
pub type Beam { is_day: Bool, crossings: List<Crossing> }

pub fn Beam.toward(sun: Sun, block: Block) -> Beam {
  if not sun.is_up() { return Beam { is_day: false, crossings: [] } }

  // The meters that the line climbs as it crosses one column, and one row. One is infinite if the
  // line runs straight along the other.
  rise = F64(block.square_meters) * sun.up
  per_column = rise / sun.east.abs()
  per_row = rise / sun.north.abs()

  var crossings: List<Crossing> = [Crossing { dx: 0, dy: 0, meters: 0.0 }], dx = 0, dy = 0
  while dx.abs() < block.columns and dy.abs() < block.rows {
    next_column = (F64(dx.abs()) + 0.5) * per_column
    next_row = (F64(dy.abs()) + 0.5) * per_row
    if next_column < next_row {
      dx += if sun.east > 0.0 { 1 } else { -1 }
    } else {
      dy += if sun.north > 0.0 { -1 } else { 1 }
    }

    meters = next_column.min_ignoring_nan(next_row)
    if meters >= F64(block.tallest_meters) { break }
    crossings.push(Crossing { dx, dy, meters })
  }

  Beam { is_day: true, crossings }
}

fn Crossing.from(self, spot: Spot) -> Spot { Spot { x: spot.x + @dx, y: spot.y + @dy } }

// The line only climbs, so a stretch of it that begins above all that's near can be passed over.
pub fn Beam.reaches(self, block: Block, spot: Spot) -> Bool {
  if not @is_day { return false }
  for start in 0..@crossings.size by tile_side {
    first = @crossings[start].from(spot)
    if not block.has(first) { break }
    if F64(block.tallest_near(first)) <= @crossings[start].meters { continue }
    for crossing in @crossings[start..].first_items(tile_side) {
      if F64(block.at(crossing.from(spot)).height_meters()) > crossing.meters { return false }
    }
  }

  true
}
