import ./daytime { minute }
import ./testing/helpers { equinox, mixed_block, walk_of, world_of }

expect ranks([30, 10, 30, 0, 10]) == [4, 2, 4, 1, 2]

test "each hour is what walking the route then would give" {
  outings = compare(walk_of(mixed_block(), 15 * hour + 20 * minute, "NPPEES"))
  index = each(0..24)
  walked = walk_of(mixed_block(), index * hour + 20 * minute, "NPPEES")
  expect outings[index].start == walked.start and outings[index].load == load_of(walked)
  expect outings[index].exposure == exposure_of(walked.visits)
}

test "the evening ranks behind a morning with the same sun, since the ground has warmed" {
  outings = compare(walk_of(world_of(["H###"], equinox()), 0, "EEEWWW"))
  expect outings[7].exposure == outings[17].exposure and outings[7].rank < outings[17].rank
  expect outings[4].rank == 1 and outings[13].rank == 24
}
