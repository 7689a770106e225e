// The state of the interface, and what the owner can do to it. It knows nothing about the screen.
part proofs/app

import time { Date }
import ./ahead { Ahead, carries_on }
import ./block { Square }
import ./daytime { TimeOfDay, day, hour }
import ./hours { Outing }
import ./plan { plan_rest }
import ./situation { Situation, set_out_alike }
import ./sketch { Choices, Sketch }
import ./sketch_file { SketchFile }
import ./sun { Almanac, Degrees, Latitude }
import ./tally { exact_hot_steps, exact_load }
import ./walk { Minutes, Move, Visit, Walk, fewest_minutes, most_minutes, same_moves_keep_together }
import ./way { Goal }

const usual_latitude: Latitude = 40
const usual_start = 15 * hour
const usual_minutes: Minutes = 20

// What the map shows of the ground.
pub type Layer = light | heat

// `selected` is one of the 24 hours.
pub data Comparison { outings: List<Outing>, selected: Size }

pub type Screen = map | hours(Comparison) | help | confirm_quit

pub type News = message(Text) | time_to_go_home

pub type App {
  file: SketchFile,
  // Whether she has given a latitude on the command line, or moved it by a key.
  has_chosen_latitude: Bool,
  pub readonly now: Situation,
  // The moves that a new walk, the saved route or a plan has just replaced, for undo to bring back.
  replaced: List<Move>? = none,
  pub screen: Screen = :map,
  pub readonly layer: Layer = :light,
  // While this is shown, it keeps up with the walk.
  pub readonly ahead: Ahead? = none,
  pub is_time_lapse: Bool = false,
  // All that has happened since the last key.
  pub readonly news: List<News> = [],
}
  claim if @ahead is some(ahead) { carries_on(ahead, @now) }
  // What was cut off is forgotten when she changes the walk's moves, and only then.
  claim every method except [read_again, reload, change_to] {
    @now.cut_off == if @now.walk.moves() == old @now.walk.moves() { old @now.cut_off } else { [] }
  }
  // Unless she asks for something else, a suggestion stays as it is for as long as the walk, its
  // map, its sun and her `avoid` do. `try_hour` makes two changes, and this holds of each.
  claim every method except [
    suggest,
    toggle_suggestion,
    make_plan,
    toggle_plan,
    send_home,
    put_away,
    try_hour,
  ] {
    if old @ahead is some(:suggestion(_))
        and @now.walk == old @now.walk
        and @now.avoid == old @now.avoid {
      @ahead == old @ahead
    }
  }
  // Any suggestion but the rest of one that she's following is fresh.
  claim every method except [go] {
    if @ahead is some(:suggestion(shown)) and not shown.is_fresh { identical(@ahead, old @ahead) }
  }

// The whole walk, as it will be once she has followed the way ahead to its end.
spec fn to_the_end(walk: Walk, ahead: Ahead?) -> [Visit] {
  if ahead is some(rest) { walk.visits + rest.way().visits } else { walk.visits }
}

// What's `chosen` on the command line, and its `minutes`, come before what the sketch says.
pub fn App.new(sketch: Sketch, chosen: Choices, today: Date, minutes: Minutes? = none) -> App {
  // The walk is on the sketch's map, at its pace and by its clock.
  claim identical(result.now.walk.world.block, sketch.block)
  claim result.now.walk.world.pace == sketch.pace
    and result.now.walk.world.almanac.noon == sketch.noon
  claim result.now.avoid == sketch.avoid

  // A saved route is all of the sketch's, and never a part of it.
  claim if result.now.saved is :fits(route) { route.moves() == sketch.route }

  latitude = chosen.latitude else sketch.choices.latitude
  now = Situation(
    sketch,
    date: chosen.date else sketch.choices.date else today,
    latitude: latitude else usual_latitude,
    start: chosen.start else sketch.choices.start else usual_start,
    minutes: minutes else sketch.minutes else usual_minutes,
  )

  var app = App { file: SketchFile(sketch), has_chosen_latitude: chosen.latitude is not none, now }
  if latitude is none { app.tell("The map gives no latitude, so this is 40°N.") }
  if app.now.saved is :blocked(_) { app.tell(app.now.saved.why_not_used()) }
  app
}

// One key can bring several pieces of news, and none may hide another.
pub fn App.tell(edit self, take message: Text) { @news.push(:message(message)) }

pub fn App.clear_news(edit self) { @news.clear() }

pub fn App.switch_layer(edit self) {
  @layer = if @layer is :light { :heat } else { :light }
}

// The way ahead keeps up with any change that's made through here.
fn App.change_to(edit self, take next: Situation) {
  spoiled = if @ahead?.is_spoiled(@now, next) == true { @ahead.take() } else { none }
  @now = next
  match spoiled {
    some(:suggestion(suggestion)) => @suggest(suggestion.goal)
    some(:plan(_)) => @make_plan()
    none => {}
  }
}

fn App.change_moves(edit self, take walk: Walk) {
  proved require set_out_alike(walk, @now.walk)

  @replaced = none
  @change_to(@now.with_walk(walk))
}

pub fn App.go(edit self, move: Move) {
  // A step along the way ahead leaves the rest of it, so the arrows give the walk that Enter would.
  claim if old @ahead is some(followed) and followed.next_move() == move {
    @now.walk.visits.size == old @now.walk.visits.size + 1
      and to_the_end(@now.walk, @ahead) == old @now.walk.visits + followed.way().visits
  }

  var walk = @now.walk
  if not walk.go(move) {
    return @tell(obstacle(walk.world.block.at(move.from(walk.spot()))))
  }

  if @ahead is some(ahead) and ahead.next_move() == move {
    next = @now.with_walk(walk)
    rest = ahead.after_step(@now, next)
    if rest is none and ahead is :suggestion(suggestion) { @tell(suggestion.goal.arrival) }
    (@now, @ahead, @replaced) = (next, rest, none)
  } else {
    @change_moves(walk)
  }
}

table obstacle(square: Square) -> Str {
  :building(_) => "There's a building in the way."
  :fence       => "There's a fence in the way."
  else         => "Your sketch ends there."
}

pub fn App.pause(edit self, minutes: Int) {
  var walk = @now.walk
  for _ in 0..minutes { _ = walk.go(:pause) }
  @change_moves(walk)
}

pub fn App.undo(edit self) {
  var walk = @now.walk
  if @replaced is some(moves) { walk = @now.walk.with_moves(moves) } else { walk.undo() }
  @change_moves(walk)
}

fn App.replace_moves(edit self, moves: [Move]) {
  before = @now.walk.moves()
  if before == moves { return }
  @change_moves(@now.walk.with_moves(moves))
  @replaced = before
}

pub fn App.start_over(edit self) { @replace_moves([]) }

pub fn App.open_saved(edit self) {
  if @now.saved is :fits(route) {
    @replace_moves(route.moves())
  } else {
    @tell(@now.saved.why_not_used())
  }
}

// The start goes round the clock, and stays on the same date.
pub fn App.shift_start(edit self, seconds: Int) {
  @change_to(@now.with_sun(@now.walk.world.almanac, (@now.walk.start + seconds).floor_mod(day)))
}

pub fn App.shift_date(edit self, months: Int = 0, days: Int = 0) {
  date = @now.walk.world.almanac.date.plus_months(months)?.plus_days(days) else {
    @tell("The calendar ends there.")
    return
  }

  @change_to(@now.with_sun(Almanac { ..@now.walk.world.almanac, date }, @now.walk.start))
}

// This stops at the poles.
pub fn App.shift_latitude(edit self, degrees: Degrees) {
  latitude = (@now.walk.world.almanac.latitude + degrees).clamp(-90, 90)
  if latitude != @now.walk.world.almanac.latitude { @has_chosen_latitude = true }
  @change_to(@now.with_sun(Almanac { ..@now.walk.world.almanac, latitude }, @now.walk.start))
}

pub fn App.shift_minutes(edit self, by_minutes: Int) {
  @change_to(@now.with_minutes((@now.minutes + by_minutes).clamp(fewest_minutes, most_minutes)))
}

fn App.suggest(edit self, goal: Goal) {
  @put_away()
  suggestion = way.suggest(@now.walk, goal, @now.avoid) else {
    @tell("There's no way {goal.phrase} from here.")
    return
  }

  if suggestion.way.visits.is_empty() {
    @tell(goal.arrival)
  } else {
    @ahead = :suggestion(suggestion)
  }
}

pub fn App.toggle_suggestion(edit self, goal: Goal) {
  if @ahead is some(:suggestion(shown)) and shown.goal == goal {
    @put_away()
  } else {
    @suggest(goal)
  }
}

pub fn App.put_away(edit self) { @ahead = none }

fn App.make_plan(edit self) {
  @put_away()
  rest = plan_rest(@now.walk, @now.minutes) catch reason {
    return match reason {
      :time_to_go_home => @send_home()
      :no_walk => @tell("There's no walk to take, since no square beside home can be walked on.")
      :too_long => @tell(
        "The plan would be over {plan.most_steps.with_commas()} steps. Aim for fewer minutes."
      )
    }
  }

  @ahead = :plan(rest)
}

fn App.send_home(edit self) {
  is_home = @now.walk.spot() == @now.walk.world.block.home
  if is_home { @tell("Your {@now.minutes} minutes are up.") } else { @news.push(:time_to_go_home) }
  @suggest(:home)
}

pub fn App.toggle_plan(edit self) {
  if @ahead is some(:plan(_)) { @put_away() } else { @make_plan() }
}

pub fn App.walk_ahead(edit self) {
  // All of it is walked, and adds exactly its own load and hot steps.
  claim if old @ahead is some(followed) {
    (before, rest, avoid) = (old @now.walk, followed.way(), @now.avoid)
    @now.walk.visits == before.visits + rest.visits
      and exact_load(@now.walk) == exact_load(before) + exact_load(rest)
      and exact_hot_steps(@now.walk, avoid)
        == exact_hot_steps(before, avoid) + exact_hot_steps(rest, old @now.avoid)
  }

  ahead = @ahead.take() else return
  moves_before = @now.walk.moves()
  @change_moves(@now.walk.then(ahead.way()))
  match ahead {
    :suggestion(suggestion) => @tell(suggestion.goal.arrival)
    // Undo takes back all of a plan, but only a step of a suggestion.
    :plan(_) => @replaced = moves_before
  }
}

pub fn App.start_time_lapse(edit self) {
  if @ahead is some(:plan(_)) { @put_away() }
  @is_time_lapse = true
}

// Her whole walk, with any part that's cut off, is empty or is the route last read or saved.
pub spec fn has_nothing_to_lose(app: App) -> Bool {
  whole = app.now.walk.moves() + app.now.cut_off
  whole.is_empty() or whole == app.file.known.route
}

pub fn App.has_unsaved_walk(self) -> Bool {
  claim result == not has_nothing_to_lose(self)

  whole = @now.all_moves()
  not whole.is_empty() and whole != @file.known.route
}

// Whether the map shows a walk other than the route that's compared.
pub fn App.shows_another_walk(self) -> Bool {
  not @now.walk.visits.is_empty() and @now.saved.walk()?.moves() != @now.walk.moves()
}

fn App.choices(self) -> Choices {
  almanac = @now.walk.world.almanac
  Choices { date: almanac.date, latitude: almanac.latitude, start: @now.walk.start }
}

// With no path, the route is kept until she quits.
pub fn App.save(edit self, path: Path?) {
  @file.save(path, @now.walk.moves(), @choices(), @has_chosen_latitude)
  @now.mark_saved()
}

pub fn App.read_again(edit self, path: Path) {
  // Whether or not the file can be read, none of her walk is lost.
  claim @now.walk.moves() + @now.cut_off == old @now.walk.moves() + old @now.cut_off
  claim if fails { @now.cut_off == old @now.cut_off }

  edited = @file.read(path)
  @reload(edited)
}

// Takes in a sketch that she has edited. The date, latitude, start and minutes stay as they are on
// the screen, unless she changed them in the file, so that a new tree is seen under the same sun.
pub fn App.reload(edit self, sketch: Sketch) {
  // Her whole walk is tried on the new map, and none of it is lost.
  claim identical(@now.walk.world.block, sketch.block)
  claim @now.walk.moves() + @now.cut_off == old @now.walk.moves() + old @now.cut_off

  // Her `avoid` is as the file has it, so deleting the line turns it off.
  claim @now.avoid == sketch.avoid

  (was, almanac) = (@file.known, @now.walk.world.almanac)
  next = Situation(
    sketch,
    date: kept_unless_edited(almanac.date, was.choices.date, sketch.choices.date),
    latitude: kept_unless_edited(almanac.latitude, was.choices.latitude, sketch.choices.latitude),
    start: kept_unless_edited(TimeOfDay(@now.walk.start), was.choices.start, sketch.choices.start),
    minutes: kept_unless_edited(@now.minutes, was.minutes, sketch.minutes),
    moves: @now.all_moves(),
  )

  if next.is_cut_short() {
    @tell("The new map blocks your walk at move {next.walk.visits.size + 1}, so it stops there.")
  }

  if next.saved is :blocked(_) { @tell(next.saved.why_not_used()) }
  (@file, @replaced) = (SketchFile(sketch), none)
  @change_to(next)
  if @news.is_empty() { @tell("The map has been read again.") }
}

// A setting stays as it is on the screen, unless she has added or changed its line.
fn kept_unless_edited<T: Equal + Copy>(on_screen: T, last_read: T?, in_file: T?) -> T {
  if in_file == last_read { on_screen } else { in_file else on_screen }
}

pub fn App.compare_hours(edit self) {
  claim if @now.saved is :fits(route) {
    @screen is :hours(comparison) and comparison.outings == hours.compare(route)
  }

  if @now.saved is :fits(route) {
    @screen = :hours(Comparison { outings: hours.compare(route), selected: route.start / hour })
  } else {
    @tell(@now.saved.why_not_used())
  }
}

pub fn App.select_hour(edit self, by_hours: Int) {
  :hours(comparison) = edit @screen else return
  comparison.selected = (comparison.selected + by_hours).floor_mod(24)
}

// Puts the saved route on the map, at the hour that's selected.
pub fn App.try_hour(edit self) {
  :hours(comparison) = @screen else return
  start = comparison.outings[comparison.selected].start

  // The moves come first, so that the walk which is being replaced can't put a plan away.
  @open_saved()
  @change_to(@now.with_sun(@now.walk.world.almanac, start))
  @screen = :map
}
