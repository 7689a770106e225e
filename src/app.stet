// The state of the interface, and what the owner can do to it. It knows nothing about the screen.
part proofs/app

import time { Date }
import ./daytime { Time, TimeOfDay, day, hour }
import ./heat { Avoid }
import ./hours { Outing }
import ./plan { after_step, completes, plan_rest }
import ./saved_route { SavedRoute }
import ./sketch { Choices, Sketch }
import ./sketch_file { SketchFile }
import ./sun { Almanac, Degrees, Latitude }
import ./tally { exact_hot_steps, exact_load }
import ./walk { Minutes, Move, Visit, Walk, World, fewest_minutes, most_minutes }
import ./way { Suggestion, Goal }

const usual_latitude: Latitude = 40
const usual_start = 15 * hour
const usual_minutes: Minutes = 20

// What the map shows of the ground.
pub type Layer = light | heat

// `selected` is one of the 24 hours.
pub data Comparison { outings: List<Outing>, selected: Size }

pub type Screen = map | hours(Comparison) | help | confirm_quit

pub type App {
  file: SketchFile,
  // Whether she has given a latitude on the command line, or moved it by a key.
  has_chosen_latitude: Bool,
  pub readonly minutes: Minutes,
  // Only the file sets this.
  pub readonly avoid: Avoid?,
  pub readonly walk: Walk,
  // The rest of the walk, if a new map has cut it short. Reading the map again tries it again.
  cut_off: List<Move> = [],
  // The saved route, under the same sun and from the same start as the walk.
  pub readonly saved: SavedRoute,
  // The moves that a new walk, the saved route or a plan has just replaced, for undo to bring back.
  replaced: List<Move>? = none,
  pub screen: Screen = :map,
  pub readonly layer: Layer = :light,
  // While this is shown, it keeps up with the walk.
  pub readonly suggestion: Suggestion? = none,
  // The rest of the walk, as planned. It keeps up too, and is never shown along with a suggestion.
  pub readonly plan: Walk? = none,
  pub is_time_lapse: Bool = false,
  // All that has happened since the last key.
  pub readonly notice: Text = "",
  // Whether the notice tells her to go home, by the way that's suggested.
  pub readonly is_sent_home: Bool = false,
}
  // A suggestion is for this map, this sun and her `avoid`, and starts where and when the dog
  // stands.
  claim if @suggestion is some(suggestion) { way.suits(suggestion, @walk, @avoid) }
  // So is a plan, which also ends at home, doesn't overrun her minutes and never paces up and down.
  claim if @plan is some(rest) { completes(rest, @walk, @minutes) and @suggestion is none }
  // The walk and the saved route both leave home at the same time, on the same map and day.
  claim @walk.origin == @walk.world.block.home
  claim if @saved is :fits(route) { set_out_alike(route, @walk) }
  // The walk goes as far as the map lets it.
  claim stops_at(@walk, @cut_off)
  // What was cut off is forgotten when she changes the walk's moves, and only then.
  claim every method except [read_again, reload, set_walk] {
    @cut_off == if @walk.moves() == old @walk.moves() { old @cut_off } else { [] }
  }
  // Unless she asks for something else, a suggestion stays as it is for as long as the walk, its
  // map, its sun and her `avoid` do. `try_hour` makes two changes, and this holds of each.
  claim every method except [
    suggest,
    toggle_suggestion,
    make_plan,
    toggle_plan,
    send_home,
    put_away,
    try_hour,
  ] {
    if old @suggestion is not none and @walk == old @walk and @avoid == old @avoid {
      @suggestion == old @suggestion
    }
  }
  // Any suggestion but the rest of one that she's following is fresh.
  claim every method except [go, step_along] {
    if @suggestion is some(suggestion) and not suggestion.is_fresh {
      identical(@suggestion, old @suggestion)
    }
  }

// The whole walk, as it will be once she has followed the suggestion to its end.
spec fn as_suggested(walk: Walk, suggestion: Suggestion?) -> [Visit] {
  if suggestion is some(ahead) { walk.visits + ahead.way.visits } else { walk.visits }
}

spec fn set_out_alike(a: Walk, b: Walk) -> Bool {
  identical(a.world, b.world) and a.origin == b.origin and a.start == b.start
}

spec fn stops_at(walk: Walk, rest: [Move]) -> Bool {
  if rest.first() is some(next) { not walk.world.block.is_walkable(next.from(walk.spot())) }
}

// What's `chosen` on the command line, and its `minutes`, come before what the sketch says.
pub fn App.new(sketch: Sketch, chosen: Choices, today: Date, minutes: Minutes? = none) -> App {
  // The walk is on the sketch's map, at its pace and by its clock.
  claim identical(result.walk.world.block, sketch.block)
  claim result.walk.world.pace == sketch.pace and result.walk.world.almanac.noon == sketch.noon
  claim result.avoid == sketch.avoid

  // A saved route is all of the sketch's, and never a part of it.
  claim if result.saved is :fits(route) { route.moves() == sketch.route }

  latitude = chosen.latitude else sketch.choices.latitude
  walk = sketch.empty_walk(
    date: chosen.date else sketch.choices.date else today,
    latitude: latitude else usual_latitude,
    start: chosen.start else sketch.choices.start else usual_start,
  )

  var app = App {
    file: SketchFile(sketch),
    has_chosen_latitude: chosen.latitude is not none,
    minutes: minutes else sketch.minutes else usual_minutes,
    avoid: sketch.avoid,
    saved: SavedRoute(sketch.route, beside: walk),
    walk,
  }

  if latitude is none { app.tell("The map gives no latitude, so this is 40°N.") }
  if app.saved is :blocked(_) { app.tell(app.saved.why_not_used()) }
  app
}

// One key can bring several pieces of news, and none may hide another.
pub fn App.tell(edit self, news: Str) { @notice = "{@notice} {news}".trim() }

pub fn App.clear_notice(edit self) { (@notice, @is_sent_home) = ("", false) }

pub fn App.switch_layer(edit self) {
  @layer = if @layer is :light { :heat } else { :light }
}

// Every change to the walk comes through here, so that a suggestion or a plan keeps up with it.
fn App.set_walk(
  edit self,
  take walk: Walk,
  take saved: SavedRoute,
  take cut_off: List<Move>,
  minutes: Minutes,
  avoid: Avoid?,
) {
  proved require walk.origin == walk.world.block.home
  proved require if saved is :fits(route) { set_out_alike(route, walk) }
  proved require stops_at(walk, cut_off)

  is_suggestion_stale = @suggestion is not none and (walk != @walk or avoid != @avoid)
  stale_goal = if is_suggestion_stale { @suggestion.take()?.goal } else { none }
  is_plan_stale = @plan is not none and (walk != @walk or minutes != @minutes)
  if is_plan_stale { @plan = none }
  (@walk, @saved, @cut_off, @minutes, @avoid) = (walk, saved, cut_off, minutes, avoid)
  if stale_goal is some(goal) { @suggest(goal) }
  if is_plan_stale { @make_plan() }
}

fn App.change_moves(edit self, take walk: Walk) {
  proved require set_out_alike(walk, @walk)

  @replaced = none
  proof same_moves_end_alike(walk, @walk)
  cut_off: List<Move> = if walk.moves() == @walk.moves() { @cut_off } else { [] }
  @set_walk(walk, @saved, cut_off, @minutes, @avoid)
}

pub fn App.go(edit self, move: Move) {
  // A step along a suggestion leaves the rest of it, so the arrows give the walk that Enter would.
  claim if old @suggestion is some(followed) and followed.way.visits.first()?.move == move {
    @walk.visits.size == old @walk.visits.size + 1
      and as_suggested(@walk, @suggestion) == old @walk.visits + followed.way.visits
  }

  var walk = @walk
  if walk.go(move) {
    if @plan is some(plan) and plan.visits[0].move == move {
      return @step_along(walk, none, after_step(plan))
    }

    if @suggestion is some(suggestion) and suggestion.way.visits.first()?.move == move {
      if suggestion.way.visits.size > 1 {
        return @step_along(walk, suggestion.after_step(walk, @avoid), none)
      }

      @tell(suggestion.goal.arrival)
      return @step_along(walk, none, none)
    }

    return @change_moves(walk)
  }

  @tell(match walk.world.block.at(move.from(walk.spot())) {
    :building(_) => "There's a building in the way."
    :fence => "There's a fence in the way."
    else => "Your sketch ends there."
  })
}

// A step that follows a suggestion or a plan leaves the rest of it as it was.
fn App.step_along(edit self, take walk: Walk, take suggestion: Suggestion?, take plan: Walk?) {
  proved require set_out_alike(walk, @walk) and walk != @walk
  proved require if suggestion is some(rest) { way.suits(rest, walk, @avoid) }
  proved require if plan is some(rest) { completes(rest, walk, @minutes) and suggestion is none }

  claim identical(@walk, walk) and identical(@suggestion, suggestion)

  @put_away()
  @change_moves(walk)
  (@suggestion, @plan) = (suggestion, plan)
}

pub fn App.pause(edit self, minutes: Int) {
  var walk = @walk
  for _ in 0..minutes { _ = walk.go(:pause) }
  @change_moves(walk)
}

pub fn App.undo(edit self) {
  var walk = @walk
  if @replaced is some(moves) { walk = @walk.with_moves(moves) } else { walk.undo() }
  @change_moves(walk)
}

fn App.replace_moves(edit self, moves: [Move]) {
  before = @walk.moves()
  if before == moves { return }
  @change_moves(@walk.with_moves(moves))
  @replaced = before
}

pub fn App.start_over(edit self) { @replace_moves([]) }

pub fn App.open_saved(edit self) {
  if @saved is :fits(route) { @replace_moves(route.moves()) } else { @tell(@saved.why_not_used()) }
}

// Takes the same moves again under another sun.
fn App.rewalk(edit self, almanac: Almanac, start: Time) {
  @set_walk(@walk.again(almanac, start), @saved.again(almanac, start), @cut_off, @minutes, @avoid)
}

// The start goes round the clock, and stays on the same date.
pub fn App.shift_start(edit self, seconds: Int) {
  @rewalk(@walk.world.almanac, (@walk.start + seconds).floor_mod(day))
}

pub fn App.shift_date(edit self, months: Int = 0, days: Int = 0) {
  date = @walk.world.almanac.date.plus_months(months)?.plus_days(days) else {
    @tell("The calendar ends there.")
    return
  }

  @rewalk(Almanac { ..@walk.world.almanac, date }, @walk.start)
}

// This stops at the poles.
pub fn App.shift_latitude(edit self, degrees: Degrees) {
  latitude = (@walk.world.almanac.latitude + degrees).clamp(-90, 90)
  if latitude != @walk.world.almanac.latitude { @has_chosen_latitude = true }
  @rewalk(Almanac { ..@walk.world.almanac, latitude }, @walk.start)
}

pub fn App.shift_minutes(edit self, by_minutes: Int) {
  minutes = (@minutes + by_minutes).clamp(fewest_minutes, most_minutes)
  if minutes == @minutes { return }
  had_plan = @plan.take() is not none
  @minutes = minutes
  if had_plan { @make_plan() }
}

fn App.suggest(edit self, goal: Goal) {
  @put_away()
  suggestion = way.suggest(@walk, goal, @avoid) else {
    @tell("There's no way {goal.phrase} from here.")
    return
  }

  if suggestion.way.visits.is_empty() { @tell(goal.arrival) } else { @suggestion = suggestion }
}

pub fn App.toggle_suggestion(edit self, goal: Goal) {
  if @suggestion?.goal == goal { @put_away() } else { @suggest(goal) }
}

pub fn App.put_away(edit self) { (@suggestion, @plan) = (none, none) }

pub fn App.follow_suggestion(edit self) {
  // The whole way is walked, and takes exactly its own hot steps.
  claim if old @suggestion is some(followed) {
    @walk.visits == old @walk.visits + followed.way.visits
      and exact_hot_steps(@walk, @avoid)
        == exact_hot_steps(old @walk, @avoid) + exact_hot_steps(followed.way, old @avoid)
  }

  suggestion = @suggestion else return
  @change_moves(@walk.then(suggestion.way))
}

fn App.make_plan(edit self) {
  @put_away()
  @plan = plan_rest(@walk, @minutes) catch reason {
    return match reason {
      :time_to_go_home => @send_home()
      :no_walk => @tell("There's no walk to take, since no square beside home can be walked on.")
      :too_long => @tell(
        "The plan would be over {plan.most_steps.with_commas()} steps. Aim for fewer minutes."
      )
    }
  }
}

fn App.send_home(edit self) {
  @is_sent_home = @walk.spot() != @walk.world.block.home
  @tell(if @is_sent_home { "It's time to go home." } else { "Your {@minutes} minutes are up." })
  @suggest(:home)
}

pub fn App.toggle_plan(edit self) {
  if @plan is none { @make_plan() } else { @put_away() }
}

pub fn App.follow_plan(edit self) {
  // The whole plan is walked, and adds exactly its own load and hot steps.
  claim if old @plan is some(rest) {
    @walk.visits == old @walk.visits + rest.visits
      and exact_load(@walk) == exact_load(old @walk) + exact_load(rest)
      and exact_hot_steps(@walk, @avoid)
        == exact_hot_steps(old @walk, @avoid) + exact_hot_steps(rest, old @avoid)
  }

  plan = @plan.take() else return
  before = @walk.moves()
  @change_moves(@walk.then(plan))
  @replaced = before
}

pub fn App.start_time_lapse(edit self) { (@plan, @is_time_lapse) = (none, true) }

// Her whole walk, with any part that's cut off, is empty or is the route last read or saved.
pub spec fn has_nothing_to_lose(app: App) -> Bool {
  whole = app.walk.moves() + app.cut_off
  whole.is_empty() or whole == app.file.known.route
}

pub fn App.has_unsaved_walk(self) -> Bool {
  claim result == not has_nothing_to_lose(self)

  whole = @walk.moves() + @cut_off
  not whole.is_empty() and whole != @file.known.route
}

pub fn App.is_cut_short(self) -> Bool { not @cut_off.is_empty() }

// Whether the map shows a walk other than the route that's compared.
pub fn App.shows_another_walk(self) -> Bool {
  not @walk.visits.is_empty() and @saved.walk()?.moves() != @walk.moves()
}

fn App.choices(self) -> Choices {
  almanac = @walk.world.almanac
  Choices { date: almanac.date, latitude: almanac.latitude, start: @walk.start }
}

// With no path, the route is kept until she quits.
pub fn App.save(edit self, path: Path?) {
  @file.save(path, @walk.moves(), @choices(), @has_chosen_latitude)
  @saved = :fits(@walk)
}

pub fn App.read_again(edit self, path: Path) {
  // Whether or not the file can be read, none of her walk is lost.
  claim @walk.moves() + @cut_off == old @walk.moves() + old @cut_off
  claim if fails { @cut_off == old @cut_off }

  edited = @file.read(path)
  @reload(edited)
}

// Takes in a sketch that she has edited. The date, latitude, start and minutes stay as they are on
// the screen, unless she changed them in the file, so that a new tree is seen under the same sun.
pub fn App.reload(edit self, sketch: Sketch) {
  // Her whole walk is tried on the new map, and none of it is lost.
  claim identical(@walk.world.block, sketch.block)
  claim @walk.moves() + @cut_off == old @walk.moves() + old @cut_off

  // Her `avoid` is as the file has it, so deleting the line turns it off.
  claim @avoid == sketch.avoid

  (was, almanac) = (@file.known, @walk.world.almanac)
  minutes = kept_unless_edited(@minutes, was.minutes, sketch.minutes)
  at_home = sketch.empty_walk(
    date: kept_unless_edited(almanac.date, was.choices.date, sketch.choices.date),
    latitude: kept_unless_edited(almanac.latitude, was.choices.latitude, sketch.choices.latitude),
    start: kept_unless_edited(TimeOfDay(@walk.start), was.choices.start, sketch.choices.start),
  )

  moves = @walk.moves() + @cut_off
  (walk, saved) = (at_home.with_moves(moves), SavedRoute(sketch.route, beside: at_home))
  if walk.visits.size < moves.size {
    @tell("The new map blocks your walk at move {walk.visits.size + 1}, so it stops there.")
  }

  if saved is :blocked(_) { @tell(saved.why_not_used()) }
  (@file, @replaced) = (SketchFile(sketch), none)
  @set_walk(walk, saved, moves[walk.visits.size..], minutes, sketch.avoid)
  if @notice.is_empty() { @tell("The map has been read again.") }
}

// A setting stays as it is on the screen, unless she has added or changed its line.
fn kept_unless_edited<T: Equal + Copy>(on_screen: T, last_read: T?, in_file: T?) -> T {
  if in_file == last_read { on_screen } else { in_file else on_screen }
}

pub fn App.compare_hours(edit self) {
  claim if @saved is :fits(route) {
    @screen is :hours(comparison) and comparison.outings == hours.compare(route)
  }

  if @saved is :fits(route) {
    @screen = :hours(Comparison { outings: hours.compare(route), selected: route.start / hour })
  } else {
    @tell(@saved.why_not_used())
  }
}

pub fn App.select_hour(edit self, by_hours: Int) {
  :hours(comparison) = edit @screen else return
  comparison.selected = (comparison.selected + by_hours).floor_mod(24)
}

// Puts the saved route on the map, at the hour that's selected.
pub fn App.try_hour(edit self) {
  :hours(comparison) = @screen else return
  start = comparison.outings[comparison.selected].start

  // The moves come first, so that the walk which is being replaced can't put a plan away.
  @open_saved()
  @rewalk(@walk.world.almanac, start)
  @screen = :map
}
