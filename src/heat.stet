// Estimates how hot the ground is, from the sunshine that each square has had lately.
//
// Ground is taken to drift toward a level that's set by the light on it, quickly or slowly by its
// surface. So its heat is a weighted average of past light, in which older light counts for less.
import ./block { Block, Spot, Surface }
import ./daytime { Time, hour, minute }
import ./shade { Beam }
import ./sun { Almanac, Light }

// Relative heat, and not a temperature. 0 is ground that has had no daylight for hours, and 1000 is
// asphalt that has been under an overhead sun all that time.
pub type Heat = Int where 0 <= it <= 1000

// The least heat that she wants to keep off. It's out of 100, as heat is on the screen.
pub type Avoid = Int where 1 <= it <= 100

// The screen rounds heat up, so 691 is shown as 70, and is hot if she avoids 70.
pub fn is_hot(level: Heat, avoid: Avoid?) -> Bool {
  avoid is some(least) and level > (least - 1) * 10
}

// How hot a surface gets beside asphalt, and the minutes that it takes to lose 63% of its heat.
table response(surface: Surface) -> (F64, F64) {
  :asphalt  => (1.00, 50.0)
  :brick    => (0.85, 55.0)
  :concrete => (0.70, 60.0)
  :dirt     => (0.55, 30.0)
  :grass    => (0.25, 10.0)
}

// Light from longer ago than this counts for nothing.
const memory = 5 * hour

// The past is cut into spans, and the light is sampled in the middle of each. The recent spans are
// short, since they count for most. Each length is twice the last, so that spans join in pairs.
table span_seconds(minutes_ago: Int) -> Int {
  0..=3     => 30
  4..=31    => 60
  32..=79   => 120
  80..=127  => 240
  128..=191 => 480
  else      => 960
}

// For each surface, how much the light since so many seconds ago counts, in millionths.
const weights_since: List<List<Int>> = Surface.all.map(surface => weights_for(surface))

fn weights_for(surface: Surface) -> List<Int> {
  (gain, lag) = response(surface)
  List.filled_by(memory + 1, seconds => {
    share = 1.0 - (-F64(seconds) / (lag * 60.0)).exp()
    (gain * share * 1e6).to_int() else panic("a share is between 0 and 1")
  })
}

// The light in the middle of one span, which goes back to so many seconds ago.
data Glimpse { beam: Beam, in_open: Light, in_shade: Light, since: Size }

// The sun at one moment and in the hours before it, latest first. It serves for every square of its
// block.
pub type Sky { now: Beam, past: List<Glimpse> }

pub fn Sky.at(block: Block, almanac: Almanac, time: Time) -> Sky {
  var past = List<Glimpse>(), end = time
  while end > time - memory {
    // Spans begin at round times by the clock. If they kept their distance from the present, their
    // samples would slide in and out of old shadows, and heat would jump.
    length = span_seconds((time - end) / minute)
    start = max((end - 1).floor_div(length) * length, time - memory)
    then = almanac.sun(start + (end - start) / 2)
    past.push(Glimpse {
      beam: Beam.toward(then, block),
      in_open: then.light_in_open(),
      in_shade: then.light_in_shade(),
      since: time - start,
    })

    end = start
  }

  Sky { now: Beam.toward(almanac.sun(time), block), past }
}

pub fn Sky.is_sunny(self, block: Block, spot: Spot) -> Bool { @now.reaches(block, spot) }

pub fn Sky.heat(self, block: Block, spot: Spot) -> Heat {
  surface = block.at(spot).surface() else panic("only walkable squares have ground heat")
  weights = weights_since[Int(surface)]
  var total = 0, counted = 0
  for glimpse in @past {
    light = if glimpse.beam.reaches(block, spot) { glimpse.in_open } else { glimpse.in_shade }
    total += (weights[glimpse.since] - counted) * light
    counted = weights[glimpse.since]
  }

  total / 1_000_000
}

pub data Reading { is_sunny: Bool, heat: Heat }

pub fn Sky.reading(self, block: Block, spot: Spot) -> Reading {
  Reading { is_sunny: @is_sunny(block, spot), heat: @heat(block, spot) }
}
