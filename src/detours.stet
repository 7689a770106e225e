// Makes a walk longer and cooler by trying detours at random, and keeping those that help. At first
// it keeps some that don't, to get out of ruts. This is simulated annealing.
//
// A path is a walk's squares, beginning with the one that the dog stands on.
import random
import ./block { Block, Spot }
import ./heat { Sky }
import ./skies { sky_of_step }
import ./walk { Walk }

// A detour has at most this many steps, and stands in for at most as many.
const detour_steps = 24

// These steps leave the path at `from`, and take the place of its next `dropped`.
data Detour { from: Size, spots: List<Spot>, dropped: Size }

// A path that doesn't pace up and down.
type Draft { path: List<Spot>, times_on: Map<Spot, Int>, turns_back: Int }

fn Draft.new(path: [Spot]) -> Draft {
  var times_on = Map<Spot, Int>()
  for spot in path[1..] { times_on.increment(spot) }
  Draft { path, times_on, turns_back: turns_back_in(path) }
}

fn turns_back_in(path: [Spot]) -> Int {
  var turns = 0
  for at in 2..path.size {
    if path[at] == path[at - 2] { turns += 1 }
  }

  turns
}

fn Draft.steps(self) -> Int { @path.size - 1 }

// Takes the detour, unless the path would then pace up and down.
fn Draft.try_detour(edit self, detour: Detour) {
  (start, end) = (detour.from + 1, detour.from + 1 + detour.dropped)
  for spot in detour.spots {
    others = (@times_on.get(spot) else 0) - @path[start..end].count(other => other == spot)
    if others + detour.spots.count(other => other == spot) > 2 { return }
  }

  (before, after) = (@path[..start].last_items(2), @path[end..].first_items(2))
  turns_back = @turns_back
    - turns_back_in(before + @path[start..end] + after)
    + turns_back_in(before + detour.spots + after)
  if turns_back > 1 { return }

  for spot in @path[start..end] { @times_on[spot] -= 1 }
  for spot in detour.spots { @times_on.increment(spot) }
  @path = @path[..start] + detour.spots + @path[end..]
  @turns_back = turns_back
}

// A detour moves every later step in time, so heat is only estimated here, at a few moments.
const most_moments = 12

type Forecast { block: Frozen<Block>, length: Int, skies: List<Sky>, known: Map<(Spot, Size), Int> }

fn Forecast.new(walk: Walk, length: Int) -> Forecast {
  moments = min(most_moments, length)
  skies = List.filled_by(moments, moment => {
    middle_step = 1 + (2 * moment + 1) * length / (2 * moments)
    sky_of_step(walk, middle_step)
  })

  Forecast { block: walk.world.block, length, skies, known: Map() }
}

// A draft may run over its length for a while.
fn Forecast.heat(edit self, spot: Spot, step: Int) -> Int {
  moment = (min(step, @length) - 1) * @skies.size / @length
  @known.get_or_insert_by((spot, moment), () => @skies[moment].heat(@block, spot))
}

// The heat of all of a path's steps, if `steps_before` came first.
fn Forecast.total(edit self, path: [Spot], steps_before: Int = 0) -> Int {
  var total = 0
  for at in 1..path.size { total += @heat(path[at], steps_before + at) }
  total
}

// Left alone, the coolest detours would shrink the walk. So each step earns a `reward`, which is
// adjusted to hold the walk near its length, and a spring pulls it back from going far from that.
data Pull { length: Int, reward: F64, spring: F64 }

// The reward stops at twice the hottest ground, in case the length can't be reached.
fn Pull.adjust(edit self, steps: Int) {
  @reward = (@reward + @spring * F64(@length - steps) / F64(4 * @length)).clamp(-2000.0, 2000.0)
}

// What having this many steps counts against a walk, as heat.
fn Pull.cost(self, steps: Int) -> F64 {
  excess = F64(steps - @length)
  (@spring * excess / 2.0 - @reward) * excess
}

// Strays from the path at random, until it rejoins it for no more than `allowance` in extra cost.
fn Draft.stray(
  self,
  edit forecast: Forecast,
  pull: Pull,
  allowance: F64,
  edit rng: random.Rng,
) -> Detour? {
  from = rng.below(@path.size)
  ahead = @path[from..].first_items(1 + detour_steps)
  var spots = List<Spot>(), heat = 0, here = @path[from]
  var behind = @path[max(from - 1, 0)]

  // It may turn straight back if the path doesn't, or does so where it may be dropped.
  var may_turn_back = turns_back_in(@path[max(from - 1, 0)..from + ahead.size]) == @turns_back
  for _ in 0..1 + rng.below(detour_steps) {
    var choices = 0, next = here
    for spot in here.neighbors() {
      if (spot == behind and not may_turn_back) or not forecast.block.is_walkable(spot) { continue }
      if @times_on.get(spot) == 2 and not ahead.has(spot) { continue }
      choices += 1
      if rng.below(choices) == 0 { next = spot }
    }

    if choices == 0 { break }
    if next == behind { may_turn_back = false }
    (behind, here) = (here, next)
    spots.push(here)
    heat += forecast.heat(here, from + spots.size)

    dropped = ahead.find_last_where(spot => spot == here) else continue
    if spots[..] == ahead[1..dropped + 1] { continue }
    extra_heat = heat - forecast.total(ahead[..dropped + 1], steps_before: from)
    extra_pull = pull.cost(@steps() + spots.size - dropped) - pull.cost(@steps())
    if F64(extra_heat) + extra_pull <= allowance { return Detour { from, spots, dropped } }
  }

  none
}

// Returns a path between the same two ends, which has as many of `length` steps as were found. It's
// the coolest that was found only by the estimate, so it can be hotter than the first.
pub fn improved(first: [Spot], walk: Walk, length: Int) -> List<Spot> {
  var draft = Draft.new(first), forecast = Forecast.new(walk, length)
  var best = copy first, best_heat = forecast.total(first), last_judged = 0

  // These figures were chosen by trial, on the sample and on larger towns.
  usual_heat = 1.0 + F64(best_heat) / F64(draft.steps())
  var pull = Pull { length, reward: usual_heat, spring: usual_heat / 100.0 }
  tries = min(10 * draft.steps().pow(2), 400_000)

  // The seed is fixed, so that the same walk always gets the same plan.
  var rng = random.new(1)
  for tried in 0..tries {
    pull.adjust(draft.steps())
    temperature = 0.8 * usual_heat * F64(tries - tried) / F64(tries)
    allowance = -temperature * (1.0 - rng.float()).ln()
    detour = draft.stray(edit forecast, pull, allowance, edit rng) else continue
    draft.try_detour(detour)

    // Adding up the whole path is slow, so one that's no longer is only judged now and then.
    is_longer = draft.path.size > best.size
    is_due = draft.path.size == best.size and tried > last_judged + best.size
    if draft.steps() <= length and (is_longer or is_due) {
      last_judged = tried
      heat = forecast.total(draft.path)
      if is_longer or heat < best_heat { (best, best_heat) = (draft.path, heat) }
    }
  }

  best
}
