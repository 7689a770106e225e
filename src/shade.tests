import ./block { SquareMeters, Storeys }

fn sun_at(azimuth: F64, elevation: F64) -> Sun {
  (turn, lift) = (azimuth.to_radians(), elevation.to_radians())
  Sun { east: turn.sin() * lift.cos(), north: turn.cos() * lift.cos(), up: lift.sin() }
}

// The map again, with * on each walkable square that's in shade.
fn shadows(rows: [Str], sun: Sun, square_meters: SquareMeters = 5) -> List<Text> {
  block = Block.from_rows(rows, square_meters)
  beam = Beam.toward(sun, block)
  var picture = List<Text>()
  for y, row in rows {
    var line = ""
    for x, symbol in row.char_list() {
      spot = Spot { x, y }
      line.push_char(
        if block.is_walkable(spot) and not beam.reaches(block, spot) { '*' } else { symbol }
      )
    }

    picture.push(line)
  }

  picture
}

test "a shadow falls away from the sun" {
  rows = ["H..", ".2.", "..."]
  expect shadows(rows, sun_at(180.0, 45.0)) == ["H*.", ".2.", "..."]
  expect shadows(rows, sun_at(0.0, 45.0)) == ["H..", ".2.", ".*."]
  expect shadows(rows, sun_at(90.0, 45.0)) == ["H..", "*2.", "..."]
  expect shadows(rows, sun_at(270.0, 45.0)) == ["H..", ".2*", "..."]
}

test "a taller building, a lower sun or a smaller square lengthens it" {
  expect shadows(["3......H"], sun_at(270.0, 45.0)) == ["3**....H"]
  expect shadows(["6......H"], sun_at(270.0, 45.0)) == ["6****..H"]
  expect shadows(["3......H"], sun_at(270.0, 20.0)) == ["3*****.H"]
  expect shadows(["3......H"], sun_at(270.0, 45.0), square_meters: 3) == ["3***...H"]
}

test "a tower shades over a low building" {
  expect shadows(["a1......H"], sun_at(270.0, 45.0)) == ["a1*****.H"]
}

test "under an overhead sun only trees give shade, and at night everything is shaded" {
  expect shadows(["z.TY=.H"], Sun { east: 0.0, north: 0.0, up: 1.0 }) == ["z.**=.H"]
  expect shadows(["..H"], sun_at(270.0, -1.0)) == ["***"]
}

// Whether a line from the origin, which moves (east, south) for each meter that it climbs, passes
// through the box on square (x, y). It clips the line against each pair of faces.
fn hits_box(east: F64, south: F64, x: Int, y: Int, height: F64) -> Bool {
  var low = 0.0, high = height
  for (speed, middle) in [(east, F64(x) * 5.0), (south, F64(y) * 5.0)] {
    (a, b) = ((middle - 2.5) / speed, (middle + 2.5) / speed)
    low = low.max_ignoring_nan(a.min_ignoring_nan(b))
    high = high.min_ignoring_nan(a.max_ignoring_nan(b))
  }

  low < high
}

type Index = Int where 0 <= it < 9
type Azimuth = Int where 0 <= it < 360
type Elevation = Int where 0 <= it < 90

test "shadows agree with testing the line to the sun against every building" (
  buildings: List<(Index, Index, Storeys)>,
  azimuth: Azimuth,
  elevation: Elevation,
) {
  var storeys = Map<(Int, Int), Int>(), rows = List<Text>()
  for (x, y, count) in buildings { storeys[(x, y)] = count }
  for y in 0..9 {
    rows.push(List.filled_by(9, x => storeys.get((x, y))?.to_radix(36, 1) else ".").join(""))
  }

  rows.push("H")
  block = Block.from_rows(rows.map(row => row[..]), 5)

  // The fractions keep the line off corners and edges, where the two could round differently.
  sun = sun_at(F64(azimuth) + 0.37, F64(elevation) + 0.37)
  beam = Beam.toward(sun, block)
  for y in 0..9 {
    for x in 0..9 {
      is_blocked = storeys.any((at, count) => {
        hits_box(sun.east / sun.up, -sun.north / sun.up, at.0 - x, at.1 - y, F64(count) * 3.0)
      })

      expect beam.reaches(block, Spot { x, y }) == not is_blocked
    }
  }
}

type FarIndex = Int where 0 <= it < 100
type LowElevation = Int where 0 <= it < 20
type Towers = List<(FarIndex, FarIndex, Storeys)> where it.size <= 4

// These lines are long enough to be passed over a tile at a time. The rows end at their last
// building.
test "long shadows agree with testing the line to the sun against every building" (
  buildings: Towers,
  azimuth: Azimuth,
  elevation: LowElevation,
) {
  var storeys = Map<(Int, Int), Int>()
  for (x, y, count) in buildings { storeys[(x, y)] = count }
  rows = List.filled_by(100, y => {
    List.filled_by(100, x => storeys.get((x, y))?.to_radix(36, 1) else " ").join("")
  })

  block = Block.from_rows(rows.map(row => row.trim_end()) + ["H{" ".repeat(99)}"[..]], 5)
  sun = sun_at(F64(azimuth) + 0.37, F64(elevation) + 0.37)
  beam = Beam.toward(sun, block)
  for y in 0..100 by 3 {
    for x in 0..100 {
      is_blocked = storeys.any((at, count) => {
        hits_box(sun.east / sun.up, -sun.north / sun.up, at.0 - x, at.1 - y, F64(count) * 3.0)
      })

      expect beam.reaches(block, Spot { x, y }) == not is_blocked
    }
  }
}
