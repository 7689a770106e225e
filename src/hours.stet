// Compares one route at each hour of its day.
import ./daytime { Time, hour }
import ./tally { Exposure, Load, exact_load, exposure_of, load_of }
import ./walk { Walk }

// Rank 1 is the coolest.
pub data Outing { start: Time, load: Load, exposure: Exposure, rank: Size }

// The starts keep the route's minutes past the hour, so that its own start is one of them.
pub fn compare(route: Walk) -> List<Outing> {
  claim result.size == 24
  claim every index, outing in result { outing.start == index * 3600 + route.start.floor_mod(3600) }

  // Each hour's numbers are those of the whole route, walked from that start on the same day.
  claim every outing in result {
    walked = route.again(route.world.almanac, outing.start)
    outing.load == exact_load(walked) and outing.exposure == exposure_of(walked.visits)
  }

  // An hour's rank counts the hours that are cooler, so a cooler one always ranks ahead.
  claim every a in result { a.rank == 1 + result.count(b => b.load < a.load) }
  claim every a in result {
    every b in result { (a.rank < b.rank) == (a.load < b.load) }
  }

  walks = List.filled_by(24, index => {
    route.again(route.world.almanac, index * hour + route.start.floor_mod(hour))
  })

  loads = walks.map(walk => load_of(walk))
  places = ranks(loads)
  List.filled_by(24, index => Outing {
    start: walks[index].start,
    load: loads[index],
    exposure: exposure_of(walks[index].visits),
    rank: places[index],
  })
}

// Equal loads share a rank.
fn ranks(loads: [Load]) -> List<Size> {
  claim result.size == loads.size
  claim every i in 0..loads.size {
    every j in 0..loads.size { (result[i] < result[j]) == (loads[i] < loads[j]) }
  }

  loads.map(load => 1 + loads.count(other => other < load))
}
