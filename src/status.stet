// Words the line below the map: the news, then anything about the way ahead, then a hint.
import ./ahead { Ahead }
import ./app { App, News }
import ./heat { Avoid }
import ./plan { shortfall }
import ./situation { Situation }
import ./tally { hot_steps_of, load_of }
import ./walk { Walk }
import ./way { Suggestion }
import ./wording

pub fn line(app: App) -> Text {
  // News hides a hint, but never a warning. When she's sent home, the hint says how to get there.
  shows_hint = app.news.is_empty() or app.news.has(:time_to_go_home)
  var sentences = app.news.map(news => sentence_for(news))
  if app.screen is :map | :confirm_quit and app.ahead is some(ahead) {
    can_walk_it = app.screen is :map and not app.is_time_lapse
    sentences.append(about(ahead, app.now, offers_it: shows_hint and can_walk_it))
  }

  if shows_hint and hint_for_screen(app) is some(hint) { sentences.push(hint) }
  sentences.join(" ")
}

fn sentence_for(news: News) -> Text {
  match news {
    :message(text) => text
    :time_to_go_home => "It's time to go home."
  }
}

fn hint_for_screen(app: App) -> Str? {
  match app.screen {
    :map if app.is_time_lapse => "The day is going by. Press any key to stop at this time."
    :hours(_) if app.shows_another_walk() =>
      "The walk on the map is a different one. Save it to compare it."
    :confirm_quit if app.now.is_cut_short() =>
      "This walk isn't saved, and part of it is cut off by the map."
    :confirm_quit => "This walk isn't saved."
    :map | :hours(_) | :help => none
  }
}

// Its warnings, and then the hint for it if the line `offers_it`.
fn about(ahead: Ahead, now: Situation, offers_it: Bool) -> List<Text> {
  match ahead {
    :suggestion(suggestion) => about_suggestion(suggestion, now.avoid, offers_it)
    :plan(rest) => about_plan(rest, now, offers_it)
  }
}

fn about_plan(rest: Walk, now: Situation, offers_it: Bool) -> List<Text> {
  var sentences = List<Text>()
  if shortfall(rest, now.walk, now.minutes) is some(seconds) {
    sentences.push("The longest plan found is {wording.minutes_and_seconds(seconds)} short.")
  }

  hot_steps = hot_steps_of(rest, now.avoid)
  if hot_steps > 0 { sentences.push("The plan has {counted(hot_steps)}.") }
  if offers_it {
    sentences.push("The next step is {rest.visits[0].move.name}. Enter walks it all.")
  }

  sentences
}

fn about_suggestion(suggestion: Suggestion, avoid: Avoid?, offers_it: Bool) -> List<Text> {
  var sentences = List<Text>()
  hot_steps = hot_steps_of(suggestion.way, avoid)
  if hot_steps > 0 { sentences.push("The way has {counted(hot_steps)}.") }
  if suggestion.has_more_heat() {
    sentences.push(
      "{if hot_steps > 0 { "It" } else { "This way" }} has more heat than the shortest."
    )
  } else if offers_it and suggestion.has_hotter_way_round {
    // That way has fewer hot steps, so this one has some, and they've just been counted.
    sentences.push("A way with fewer has more load than the shortest.")
  } else if offers_it {
    sentences.push(heat_saved(suggestion, avoid))
  }

  if offers_it { sentences.push("Enter walks it.") }
  sentences
}

fn counted(hot_steps: Int) -> Text { hot_steps.with_noun("hot step", "hot steps") }

fn heat_saved(suggestion: Suggestion, avoid: Avoid?) -> Text {
  require not suggestion.has_more_heat()

  (suggested, shortest) = (load_of(suggestion.way), load_of(suggestion.shortest))
  if suggested == shortest {
    // A cooler way may have been passed over, for its hot steps or for the one that she's
    // following.
    if avoid is not none or not suggestion.is_fresh {
      return "This way has as much heat as the shortest."
    }

    return "No way was found that's cooler than the shortest."
  }

  percent = (shortest - suggested) * 100 / shortest
  "This way has {if percent == 0 { "a little" } else { "{percent}%" }} less heat than the shortest."
}
