import random
import ./daytime { TimeOfDay }
import ./sketch { Sketch }
import ./sun { Latitude }
import ./testing/helpers { almanac, equinox }
import ./wording

fn heat_at(block: Block, x: Int, time: Time, when: Almanac = almanac()) -> Heat {
  Sky.at(block, when, time).heat(block, Spot { x, y: 0 })
}

// At the equinox, the wall hides the sun from the asphalt beside it from 12:19 on.
fn wall() -> Block { Block.from_rows(["a#H"]) }

test "in the same sun, asphalt is hottest and grass is coolest" {
  block = Block.from_rows(["#%._,H"])
  x = each(0..4)
  expect heat_at(block, x, 14 * hour) > heat_at(block, x + 1, 14 * hour)
}

test "pavement stays hot after the sun has left, and cools over hours" {
  spot = Spot { x: 1, y: 0 }
  expect Sky.at(wall(), equinox(), 12 * hour + 15 * minute).is_sunny(wall(), spot)
  expect not Sky.at(wall(), equinox(), 12 * hour + 20 * minute).is_sunny(wall(), spot)

  in_sun = heat_at(wall(), 1, 12 * hour + 15 * minute, equinox())
  expect in_sun > 900
  expect heat_at(wall(), 1, 12 * hour + 30 * minute, equinox()) > in_sun * 3 / 4
  expect in_sun / 4 < heat_at(wall(), 1, 13 * hour + 20 * minute, equinox()) < in_sun / 2
  expect heat_at(wall(), 1, 17 * hour, equinox()) < in_sun / 10
}

// A square of this pavement, among random buildings and trees.
fn random_street(pavement: Str, edit rng: random.Rng) -> Block {
  var squares = "H"
  for at in 1..25 {
    squares.add(if at == 12 { pavement } else { "{"........T1359z".char_list()[rng.below(14)]}" })
  }

  Block.from_rows(List.filled_by(5, row => squares[row * 5..row * 5 + 5]))
}

test "wherever and whenever the sun leaves pavement, it keeps most of its heat" {
  var rng = random.new(1), partings = 0
  (pavement, spot) = (each("#", "%", "."), Spot { x: 2, y: 2 })
  for _ in 0..100 {
    block = random_street(pavement, edit rng)
    when = almanac("2027-{(1 + rng.below(12)).zero_pad(2)}-10", Latitude(rng.below(141) - 70))
    is_lit =
      List.filled_by(24 * 60, at => Beam.toward(when.sun(at * minute), block).reaches(block, spot))
    for at in 1..is_lit.size {
      if is_lit[at] or not is_lit[at - 1] { continue }
      partings += 1
      heats = [at - 1, at, at + 9].map(then => Sky.at(block, when, then * minute).heat(block, spot))

      // The 1 is for rounding.
      expect heats[1] + 1 >= heats[0] * 9 / 10 and heats[2] + 1 >= heats[0] * 2 / 3
    }
  }

  expect partings > 100
}

test "a square turns shady in the second that the shadow reaches it" {
  spot = Spot { x: 1, y: 0 }
  for time in 12 * hour + 15 * minute..12 * hour + 20 * minute {
    expect Sky.at(wall(), equinox(), time).is_sunny(wall(), spot)
      == Beam.toward(equinox().sun(time), wall()).reaches(wall(), spot)
  }
}

test "every surface is hotter for having been in the sun ten minutes ago" {
  symbol = each("#", "%", ".", "_", ",")
  time = 12 * hour + 30 * minute
  just_shaded = heat_at(Block.from_rows(["a{symbol}H"]), 1, time, equinox())
  long_shaded = heat_at(Block.from_rows(["a{symbol}zH"]), 1, time, equinox())
  expect just_shaded > long_shaded
}

test "asphalt is still warm after sunset, when grass has cooled" {
  block = Block.from_rows(["#,H"])
  time = 18 * hour + 15 * minute
  expect heat_at(block, 0, time, equinox()) > 100 and heat_at(block, 1, time, equinox()) < 5
  expect heat_at(block, 0, 3 * hour, equinox()) == 0
}

test "the evening before counts in the small hours" {
  block = Block.from_rows(["#H"])
  expect heat_at(block, 0, 0, almanac("2027-06-21", 62)) > 0
}

test "no surface's weights can take its heat off the scale" {
  weights = weights_since[Int(each(Surface.all))]
  expect weights[0] == 0 and weights.is_sorted() and weights[memory] <= 1_000_000
}

test "building something never makes the ground hotter" (when: Almanac, time: TimeOfDay) {
  open = Block.from_rows(["..#..", "....H"])
  built = Block.from_rows(["4.#.T", ".2c.H"])
  expect heat_at(built, 2, time, when) <= heat_at(open, 2, time, when)
}

// Warms and cools the ground ten seconds at a time, from cold at midnight.
test "the samples stay close to a simulation of the whole day" {
  (symbol, gain, lag_minutes) = each(
    ("#", 1.00, 50.0),
    ("%", 0.85, 55.0),
    (".", 0.70, 60.0),
    ("_", 0.55, 30.0),
    (",", 0.25, 10.0),
  )

  // This is 5% of the most heat that the surface can have.
  margin = 0.05 * gain * 1000.0
  block = Block.from_rows(["a.{symbol}.4H", ".T.6.."])
  spot = Spot { x: 2, y: 0 }
  var simulated = 0.0
  for time in 0..24 * hour by 10 {
    now = almanac().sun(time)
    is_lit = Beam.toward(now, block).reaches(block, spot)
    light = if is_lit { now.light_in_open() } else { now.light_in_shade() }
    simulated += (gain * F64(light) - simulated) * 10.0 / (lag_minutes * 60.0)
    if time % (5 * minute) == 0 {
      expect (F64(heat_at(block, 2, time)) - simulated).abs() < margin
    }
  }
}

// Each surface's gain, and its lag in minutes.
table plain_response(surface: Surface) -> (F64, F64) {
  :asphalt  => (1.00, 50.0)
  :brick    => (0.85, 55.0)
  :concrete => (0.70, 60.0)
  :dirt     => (0.55, 30.0)
  :grass    => (0.25, 10.0)
}

// A square that's warmed and cooled a second at a time, and how far the screen last was from it.
data Patch { spot: Spot, gain: F64, lag_minutes: F64, points: F64 = 0.0, error: F64 = 0.0 }

// In points on the screen. A `jump` is how much more or less heat changes in a minute than it
// should.
data Worst { error: F64 = 0.0, jump: F64 = 0.0 }

// Follows the light on every walkable square from the afternoon before, and compares each minute of
// the day.
fn worst_of_the_day(block: Block, when: Almanac) -> Worst {
  var squares = List<Patch>(), worst = Worst {}
  for y in 0..block.rows {
    for x in 0..block.columns {
      (gain, lag_minutes) = plain_response(block.at(Spot { x, y }).surface() else continue)
      squares.push(Patch { spot: Spot { x, y }, gain, lag_minutes })
    }
  }

  for time in -8 * hour..24 * hour {
    now = when.sun(time)
    (beam, in_open, in_shade) = (Beam.toward(now, block), now.light_in_open(), now.light_in_shade())
    for edit patch in squares {
      light = if beam.reaches(block, patch.spot) { in_open } else { in_shade }
      patch.points += (patch.gain * F64(light) / 10.0 - patch.points) / (patch.lag_minutes * 60.0)
    }

    if time < 0 or time % minute != 0 { continue }
    sky = Sky.at(block, when, time)
    for edit patch in squares {
      error = F64(wording.heat_level(sky.heat(block, patch.spot))) - patch.points
      worst.error = worst.error.max_ignoring_nan(error.abs())
      worst.jump = worst.jump.max_ignoring_nan((error - patch.error).abs())
      patch.error = error
    }
  }

  worst
}

test "beside the towers, heat is within 4 points all day" {
  towers = Block.from_rows(["======H", "======#", "=", "=", "=", "z=z=z=z=z=z=z"])
  expect worst_of_the_day(towers, almanac()).error <= 4.0
}

test "on every square of the sample, heat is within 2 points all day" {
  set_time_limit(120s)
  sample = Sketch.parse(sketch.sample)
  expect worst_of_the_day(sample.block, Almanac { ..almanac(), noon: sample.noon }).error <= 2.0
}

// Asphalt, and a row of towers with gaps between, on any side of it.
fn row_of_towers(edit rng: random.Rng) -> Block {
  (width, gap, distance) = (1 + rng.below(2), 1 + rng.below(3), 1 + rng.below(12))
  tower = ["a", "k", "z", "z"][rng.below(4)]
  var rows: List<Text> = ["{"=".repeat(18)}H####{"=".repeat(18)}"]
  rows.append(List.filled(distance - 1, "=".repeat(41)))
  rows.push("{tower.repeat(width)}{"=".repeat(gap)}".repeat(41)[..41])
  if rng.below(2) == 0 { rows.reverse() }
  if rng.below(3) == 0 {
    rows = List.filled_by(41, x => rows.map(row => row[x..x + 1]).join(""))
  }

  Block.from_rows(rows.map(row => row[..]), [2, 5, 5, 10][rng.below(4)])
}

fn worst_beside_towers(seed: Int) -> Worst {
  var rng = random.new(seed)
  when = almanac("2027-{(1 + rng.below(12)).zero_pad(2)}-15", Latitude(rng.below(121) - 60))
  worst_of_the_day(row_of_towers(edit rng), when)
}

test "beside a hundred rows of towers, heat is within 4 points all day, and jumps by no more" {
  set_time_limit(120s)
  worst = worst_beside_towers(each(0..100))
  expect worst.error <= 4.0 and worst.jump <= 4.0
}

// These are the worst of the seeds below 10,000.
test "README.md gives the worst error and jump that were measured" {
  expect worst_beside_towers(9731).error.to_fixed(1) == "6.6"
  expect worst_beside_towers(5787).jump.to_fixed(1) == "2.9"
}
