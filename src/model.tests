// A plain model of a sitting with the program, written from README.md and NOTES.md. It keeps only
// what the owner has chosen, and works out every number afresh from the sun and the map. It
// asks the real search which moves a way or a plan has, and then judges them itself.
import time { Date }
import ./block { Block, Spot }
import ./daytime
import ./heat { Avoid, Sky }
import ./plan { plan_rest }
import ./sun { Almanac, Latitude }
import ./testing/helpers { walk_of }
import ./testing/screens { arrows }
import ./walk { Walk, World }
import ./way { Goal }
import ./wording

// What she can do: press a key, with N, E, S and W for the arrows, or edit her file, with a digit,
// A or B. The arrows come twice, so that a random script gets away from home.
pub const actions = "NESWNESW puno,.<>[]\{}-+()hwl\r\x1bsr1234567890AB"

// A random script draws its actions by their places in that list.
pub type Action = Int where 0 <= it < actions.size
pub type Script = List<Action> where it.size <= 24

pub fn action_at(place: Action) -> Char { actions.char_list()[place] }

pub fn is_edit(action: Char) -> Bool { action is '0'..='9' | 'A' | 'B' }

pub fn keys_for(action: Char) -> Text {
  if is_edit(action) { "" } else { arrows("{action}") }
}

// Her edits plant trees and put up a wall, and then move home.
const streets: List<List<Str>> = [
  ["4%#T,", ".#H#W", "T_#3."],
  ["4TTT,", ".#H2W", "T##3."],
  ["4H#T,", ".###W", "T_,,."],
]

// What her file says. Nothing in it is a default, so that a setting that's ignored is noticed.
data File {
  street: Size = 0,
  date: Date? = Date.of(2027, 6, 30),
  latitude: Int? = 41,
  // A line that a save adds goes at the end.
  is_latitude_added: Bool = false,
  start: Int = 16 * 3600 + 20 * 60,
  noon: Int = 13 * 3600 + 10 * 60,
  square: Int = 4,
  pace: Int = 170,
  minutes: Int? = 23,
  avoid: Int? = 45,
  route: Text = "",
}

pub type Model {
  on_disk: File,
  // The file as the program last read it, with what it has saved since.
  file: File,
  date: Date,
  latitude: Int,
  has_chosen_latitude: Bool = false,
  start: Int = File {}.start,
  minutes: Int,
  letters: Text = "",
  // The whole of a walk that r has tried, until she changes the moves herself.
  tried: Text? = none,
  replaced: Text? = none,
  goal: Goal? = none,
  // What's left of a suggestion that she has stepped along.
  followed: Text? = none,
  plan: Text? = none,
}

fn today() -> Date { helpers.almanac().date }

// An unplaced sketch gives no date, latitude, minutes or avoid.
pub fn Model.new(is_unplaced: Bool) -> Model {
  file = if is_unplaced {
    File { date: none, latitude: none, minutes: none, avoid: none }
  } else {
    File {}
  }

  Model {
    on_disk: file,
    file,
    date: file.date else today(),
    latitude: file.latitude else 40,
    minutes: file.minutes else 20,
  }
}

pub fn Model.file_text(self) -> Text {
  var typed = "", added = ""
  if @on_disk.date is some(date) { typed.add("date: {date}\n") }
  if @on_disk.minutes is some(minutes) { typed.add("minutes: {minutes}\n") }
  if @on_disk.avoid is some(avoid) { typed.add("avoid: {avoid}\n") }
  if @on_disk.latitude is some(latitude) {
    if @on_disk.is_latitude_added {
      added.add("latitude: {latitude}\n")
    } else {
      typed.add("latitude: {latitude}  ; north\n")
    }
  }

  """
    ; Her own words: these stay.
    {typed}
    start: {daytime.format(@on_disk.start)}
    noon: {daytime.format(@on_disk.noon)}
    square: {@on_disk.square}
    pace: {@on_disk.pace}
    {"route: {@on_disk.route}".trim_end()}

    {streets[@on_disk.street].join("\n")}
    {added}
    """
}

fn Model.block(self) -> Block { Block.from_rows(streets[@file.street], @file.square) }

fn Model.almanac(self) -> Almanac {
  Almanac { date: @date, latitude: Latitude(@latitude), noon: @file.noon }
}

// A step or a minute's pause, and what the dog finds when it ends.
data Stop { spot: Spot, time: Int, seconds: Int, is_step: Bool, is_sunny: Bool, heat: Int }

fn Model.spot_after(self, letters: Str) -> Spot {
  home = @block().home
  Spot {
    x: home.x + letters.count("E") - letters.count("W"),
    y: home.y + letters.count("S") - letters.count("N"),
  }
}

fn Model.stop_after(self, letters: Str, start: Int) -> Stop {
  pauses = letters.count("P")
  time = start + (letters.size - pauses) * @file.pace + pauses * 60
  (block, spot) = (@block(), @spot_after(letters))
  sky = Sky.at(block, @almanac(), time)
  is_step = not letters.ends_with("P")
  Stop {
    spot,
    time,
    seconds: if is_step { @file.pace } else { 60 },
    is_step,
    is_sunny: sky.is_sunny(block, spot),
    heat: sky.heat(block, spot),
  }
}

fn Model.stops(self, letters: Str, start: Int) -> List<Stop> {
  List.filled_by(letters.size, i => @stop_after(letters[..i + 1], start))
}

// The moves before the first that's blocked.
fn Model.fitting(self, letters: Str) -> Text {
  for count in 0..letters.size {
    if not @block().is_walkable(@spot_after(letters[..count + 1])) { return letters[..count] }
  }

  letters
}

fn Model.saved(self) -> Text? {
  if not @file.route.is_empty() and @fitting(@file.route) == @file.route {
    @file.route
  } else {
    none
  }
}

fn Model.walk_on(edit self, more: Str) {
  if @fitting(@letters + more) != @letters + more { return }
  @letters.add(more)
  @replaced = none
}

fn Model.replace_walk(edit self, letters: Str) {
  if letters != @letters { @replaced = replace(edit @letters, letters) }
}

fn Model.save(edit self) {
  if @letters.is_empty() { return }
  if (@on_disk.date is not none and @on_disk.date != @file.date)
      or (@on_disk.latitude is not none and @on_disk.latitude != @file.latitude)
      or @on_disk.start != @file.start
      or @on_disk.street != @file.street
      or (@on_disk.route != "" and @on_disk.route != @file.route) {
    return
  }

  if @on_disk.date is not none { @on_disk.date = @date }
  if @on_disk.latitude is not none {
    @on_disk.latitude = @latitude
  } else if @has_chosen_latitude {
    (@on_disk.latitude, @on_disk.is_latitude_added) = (@latitude, true)
  }

  (@on_disk.start, @on_disk.route) = (@start, @letters)
  @file = File {
    ..@file,
    date: @on_disk.date,
    latitude: @on_disk.latitude,
    start: @start,
    route: @letters,
  }
}

fn Model.read_again(edit self) {
  if @on_disk.date != @file.date { @date = @on_disk.date else @date }
  if @on_disk.latitude != @file.latitude { @latitude = @on_disk.latitude else @latitude }
  if @on_disk.start != @file.start { @start = @on_disk.start }
  if @on_disk.minutes != @file.minutes { @minutes = @on_disk.minutes else @minutes }
  @file = @on_disk
  whole = @tried else @letters
  (@letters, @tried) = (@fitting(whole), whole)
  @replaced = none
}

fn Model.walk(self) -> Walk {
  world = World { block: Frozen.of(@block()), almanac: @almanac(), pace: @file.pace }
  walk_of(world, @start, @letters)
}

// The letters of the suggested way and of the shortest, if there's a way to show.
fn Model.ways(self) -> (Text, Text)? {
  suggestion = try way.suggest(@walk(), try @goal, @file.avoid.map(level => Avoid(level)))
  if suggestion.way.visits.is_empty() { return none }
  (@followed else letters_of(suggestion.way), letters_of(suggestion.shortest))
}

fn letters_of(walk: Walk) -> Text { walk.moves().map(move => "{move.letter}").join("") }

fn Model.toggle(edit self, goal: Goal) {
  (@goal, @followed, @plan) = (if @goal == goal { none } else { goal }, none, none)
}

fn Model.plan_afresh(edit self) {
  (@goal, @followed, @plan) = (none, none, none)
  plan = plan_rest(@walk(), @minutes) catch reason {
    if reason is :time_to_go_home { @goal = :home }
    return
  }

  @plan = letters_of(plan)
}

fn Model.enter(edit self) {
  if @ways() is some((suggested, _)) { @walk_on(suggested) }
  if @plan.take() is some(plan) { @replace_walk(@letters + plan) }
}

// All that a plan depends on apart from her minutes, and a suggestion apart from her `avoid`.
fn Model.situation(self) -> Text {
  "{@letters} {@start} {@date} {@latitude} {@file.street} {@file.noon} {@file.square} {@file.pace}"
}

// The seconds by which the walk and its plan fall short of her minutes.
pub fn Model.shortfall(self) -> Int {
  plan = @plan else return 0
  max(@start + @minutes * 60 - @stop_after(@letters + plan, @start).time, 0)
}

fn Model.shift_start(edit self, minutes: Int) { @start = (@start + minutes * 60).floor_mod(86_400) }

fn Model.shift_date(edit self, months: Int, days: Int) {
  @date = @date.plus_months(months)?.plus_days(days) else panic("the calendar ends")
}

fn Model.shift_latitude(edit self, degrees: Int) {
  if (@latitude + degrees).abs() > 90 { return }
  @latitude += degrees
  @has_chosen_latitude = true
}

pub fn Model.act(edit self, action: Char) {
  (before, situation, minutes, avoid) = (@letters, @situation(), @minutes, @file.avoid)
  suggested = @ways()?.0 else ""
  match action {
    'N' | 'E' | 'S' | 'W' => @walk_on("{action}")
    ' ' => @walk_on("P")
    'p' => @walk_on("PPPPPPPPPP")
    'u' => @letters = @replaced.take() else @letters[..max(@letters.size - 1, 0)]
    'n' => @replace_walk("")
    'o' => if @saved() is some(route) { @replace_walk(route) }
    'h' => @toggle(:home)
    'w' => @toggle(:water)
    'l' => if @plan.take() is none { @plan_afresh() }
    '\r' => @enter()
    '\x1b' => (@goal, @plan) = (none, none)
    's' => @save()
    'r' => @read_again()
    ',' => @shift_start(-10)
    '.' => @shift_start(10)
    '<' => @shift_start(-60)
    '>' => @shift_start(60)
    '[' => @shift_date(0, -1)
    ']' => @shift_date(0, 1)
    '{' => @shift_date(-1, 0)
    '}' => @shift_date(1, 0)
    '-' => @shift_latitude(-1)
    '+' => @shift_latitude(1)
    '(' => @minutes = max(@minutes - 5, 5)
    ')' => @minutes = min(@minutes + 5, 120)
    '1' => @on_disk.street = (@on_disk.street + 1) % streets.size
    '2' => @on_disk.pace += 45
    '3' => (@on_disk.noon, @on_disk.square) = (11 * 3600 + 40 * 60, 7)
    '4' => @on_disk.date = Date.of(2028, 2, 29)
    '5' => @on_disk.latitude = -(@on_disk.latitude else 41)
    '6' => @on_disk.start = 23 * 3600 + 55 * 60
    // She deletes a line, or types one that happens to say what's on the screen.
    '7' => @on_disk.date = if @on_disk.date is none { @date } else { none }
    '8' => @on_disk.latitude = if @on_disk.latitude is none { @latitude } else { none }
    '9' => @on_disk.minutes = if @on_disk.minutes is none { 20 } else { none }
    '0' => @on_disk.minutes = if @on_disk.minutes == 7 { 118 } else { 7 }
    'A' => @on_disk.avoid = match @on_disk.avoid {
      none => 45
      some(45) => 25
      some(_) => none
    }
    'B' => @on_disk.route = if @on_disk.route == "WP" { "" } else { "WP" }
    else => panic("not an action")
  }

  if action != 'r' and @letters != before { @tried = none }
  if (@situation(), @file.avoid) != (situation, avoid) {
    @followed = suggested.strip_prefix("{action}").map(rest => copy rest)
  }

  if @plan is some(plan) and (@situation(), @minutes) != (situation, minutes) {
    if plan.strip_prefix("{action}") is some(rest) {
      @plan = if rest.is_empty() { none } else { rest }
    } else {
      @plan_afresh()
    }
  }

  if @ways() is none { @goal = none }
}

fn load(stops: [Stop]) -> Int { stops.sum(stop => stop.heat * stop.seconds) }

// Heat is shown out of 100 and time in minutes, and both are rounded up.
fn shown_load(stops: [Stop]) -> Text { ((load(stops) + 599) / 600).with_commas() }

fn shown_heat(stop: Stop) -> Int { (stop.heat + 9) / 10 }

fn hottest_ground(stops: [Stop]) -> Text {
  hottest = stops.first_where(stop => stops.all(other => other.heat <= stop.heat))
  "hottest ground {hottest.map(stop => "{shown_heat(stop)} at {daytime.format(stop.time)}") else "-"}"
}

fn shown_time(seconds: Int) -> Text {
  match seconds {
    0..=59 => "{seconds}s"
    60..=3599 => "{seconds / 60}m {(seconds % 60).zero_pad(2)}s"
    else => "{seconds / 3600}h {(seconds / 60 % 60).zero_pad(2)}m"
  }
}

fn steps(count: Int) -> Text { count.with_noun("step", "steps") }

// The strip's mark for each move.
fn marks(stops: [Stop]) -> Text {
  stops.map(stop => if not stop.is_step { "p" } else if stop.is_sunny { "*" } else { "░" }).join("")
}

// The strip's bar for each move, in eighths of the scale.
fn bars(stops: [Stop]) -> Text {
  stops.map(stop => "{"▁▂▃▄▅▆▇█".char_list()[max(stop.heat - 1, 0) / 125]}").join("")
}

fn stretches(stops: [Stop]) -> List<Int> {
  marks(stops).replace("p", "").replace("░", " ").words().map(run => run.size)
}

fn Model.longest_dry(self, stops: [Stop]) -> Int {
  var longest = 0, dry = 0
  for stop in stops {
    has_water = @block().at(stop.spot) is :home | :water_stop
    if stop.is_step or not has_water { dry += stop.seconds }
    longest = max(longest, dry)
    if has_water { dry = 0 }
  }

  longest
}

// The hot steps that walking on by these moves would take.
fn Model.hot_steps(self, more: Str) -> Int {
  avoid = @file.avoid else return 0
  @stops(@letters + more, @start)[@letters.size..].count(stop => shown_heat(stop) >= avoid)
}

// Those of the way or the plan that's on the map.
pub fn Model.hot_steps_ahead(self) -> Int { @hot_steps(@ways()?.0 else @plan else "") }

pub fn Model.has_more_heat_ahead(self) -> Bool {
  (suggested, shortest) = @ways() else return false
  load(@stops(@letters + suggested, @start)) > load(@stops(@letters + shortest, @start))
}

// Each of these ends a row of the map's screen.
pub fn Model.map_rows(self) -> List<Text> {
  (stops, now) = (@stops(@letters, @start), @stop_after(@letters, @start))
  (sunny, shaded) = (marks(stops).count("*"), marks(stops).count("░"))
  length = @letters.size - @letters.count("P")
  surface = @block().at(now.spot).surface() else panic("the dog is off the ground")
  var rows: List<Text> = [
    "{wording.date(@date)} · {wording.latitude(Latitude(@latitude))} · start {daytime.format(@start)}"
      + " · {wording.sun_position(@almanac().sun(now.time))}",
    "Underfoot at {daytime.format(now.time)}:{(now.time % 60).zero_pad(2)}",
    "{surface.name} in {if now.is_sunny { "sun" } else { "shade" }} heat {shown_heat(now)}",
    "{steps(length)} {length * @file.square} m, {shown_time(now.time - @start)}",
    "This walk aim {@minutes} minutes",
    "sunny + shaded {sunny} + {shaded}",
    "exposed stretches {stretches(stops).size}",
    "longest stretch {steps(stretches(stops).max() else 0)}",
    "water stops {stops.count(stop => stop.is_step and @block().at(stop.spot) is :water_stop)}",
    "longest dry {shown_time(@longest_dry(stops))}",
    hottest_ground(stops),
    "heat load {shown_load(stops)}",
    if stops.size <= 74 { "sun {marks(stops)}" } else { "sun …{marks(stops.last_items(74))}" },
    "heat {bars(stops.last_items(74))}",
  ]

  if @file.avoid is some(avoid) { rows.push("avoid {avoid} and hotter") }
  if @saved() is some(route) {
    rows.push("saved route's load {shown_load(@stops(route, @start))}")
  }

  if @ways() is some((suggested, shortest)) {
    for (name, more) in [("suggested", suggested), ("shortest", shortest)] {
      onward = @stops(@letters + more, @start)[@letters.size..]
      rows.push("{name} {steps(more.size)} {shown_load(onward)}")
    }

    if @has_avoid() {
      rows.push("hot steps {@hot_steps(suggested)}, shortest {@hot_steps(shortest)}")
    }
  }

  if @plan is some(plan) {
    onward = @stops(@letters + plan, @start)[@letters.size..]
    rows.push("Plan home at {daytime.format(onward[onward.size - 1].time)}")
    rows.push("{steps(plan.size)} load {shown_load(onward)}")
    rows.push(hottest_ground(onward))
  }

  rows
}

pub fn Model.asks_before_quitting(self) -> Bool {
  whole = @tried else @letters
  whole != "" and whole != @file.route
}

pub fn Model.has_avoid(self) -> Bool { @file.avoid is not none }

pub fn Model.shows_a_way(self) -> Bool { @goal is not none }

pub fn Model.shows_a_plan(self) -> Bool { @plan is not none }

// What she's told when there's no route to compare.
pub fn Model.why_no_hours(self) -> Text {
  if @file.route.is_empty() { return "There's no saved route yet." }
  "The saved route is blocked at move {@fitting(@file.route).size + 1}"
}

// What the screen of hours says, apart from its bars, or none if there's no route to compare.
pub fn Model.hour_cells(self) -> List<Text>? {
  route = try @saved()
  starts = List.filled_by(24, hour => hour * 3600 + @start % 3600)
  walks = starts.map(start => @stops(route, start))
  coolest_first = walks.map(stops => load(stops)).sorted()
  var cells: List<Text> = ["Your saved route of {steps(route.size - route.count("P"))},"]
  for hour, stops in walks {
    (clock, sunny) = (daytime.format(starts[hour]), marks(stops).count("*"))
    rank = 1 + (coolest_first.find(load(stops)) else panic("it was sorted with the rest"))
    is_chosen = starts[hour] == @start
    cells.push("{if is_chosen { ">" } else { "" }}{clock} {rank} {sunny} {shown_load(stops)}")
    if is_chosen {
      cells.push("At {clock}: {sunny} sunny + {marks(stops).count("░")} shaded steps,")
    }
  }

  cells
}
