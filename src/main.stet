// shady-walk [MAP] [--new] [--date DATE] [--latitude DEGREES] [--start TIME] [--minutes MINUTES]
//
// Tries a dog walk through a sketched neighborhood, at any hour.
import cli
import io
import screen_io { ScreenIo }
import system
import terminal
import time { Date }
import zone
import extra/term_ui as ui
import ./app { App }
import ./daytime
import ./sketch { Choices, Setting }
import ./sketch_file { SketchFile }
import ./view
import ./walk { Minutes }

// Her file is never written in place, removed or renamed. A save replaces it whole, and --new only
// writes where there's no file.
claim never uses files except [files.read, io.update, io.save_new]
claim never uses io.update except [SketchFile.save]

// Tries a dog walk through your own block, with moving shadows and pavement that stays hot.
data Options {
  map: cli.File?,   // your sketch; without one, a sample block opens
  new: Bool,        // write the sample to MAP first, for you to change
  date: Date?,      // such as 2027-07-15
  latitude: Text?,  // degrees north, or negative for south
  start: Text?,     // such as 15:30
  minutes: Text?,   // how long your dog needs, from 5 to 120
} where not new or map is not none, "--new needs a MAP to write"

Options is cli.Cli {
  map as "MAP",
  latitude as "--latitude DEGREES",
  start as "--start TIME",
  minutes as "--minutes MINUTES"
}

// How long the program has to finish after a signal such as SIGTERM.
const time_to_stop = 5s

type Failure { message: Text }

fn bad_option(setting: Setting) -> cli.Error {
  cli.invalid("shady-walk", system.unquoted_line("--{setting.name} has to be {setting.expected}"))
}

fn Options.choices(self) -> Choices {
  var choices = Choices { date: @date }
  if @latitude is some(text) {
    choices.latitude = sketch.parse_latitude(text) else fail bad_option(:latitude)
  }

  if @start is some(text) {
    choices.start = daytime.parse(text) else fail bad_option(:start)
  }

  choices
}

fn Options.chosen_minutes(self) -> Minutes? {
  text = try @minutes
  sketch.parse_minutes(text) else fail bad_option(:minutes)
}

// The date is on the screen and can be changed there, so UTC will do if the zone is unknown.
pub fn today() -> Date {
  local = zone.local(system.time_zone()) catch _ { zone.Zone.new_utc() }
  local.to_local(Clock.now()).date
}

pub fn serve(edit app: App, request: view.Request, map: Path?) {
  match request {
    :save => {
      app.save(map) catch e { return app.tell("Couldn't save: {e.message}") }
      app.tell(
        if map is none {
          "Kept until you quit. To keep routes for good, start with --new MAP."
        } else {
          "Saved. Press c to compare this route at other hours."
        }
      )
    }
    :reload => {
      path = map else return app.tell("This is the sample. To change it, start with --new MAP.")
      app.read_again(path) catch e { app.tell("Couldn't read it: {e.message}") }
    }
  }
}

// Takes over the terminal, runs the view until it ends, and then puts the terminal back.
fn run_on_screen(edit app: App, path: Path?) -> ui.Ending {
  (ending, received) = terminal.full_screen(time_to_stop, screen => with ScreenIo = screen.io() {
    ui.run(
      edit app,
      ui.Options { uses_mouse: false, uses_alt: false },
      (edit shown, edit provider) => with ui.View = edit provider {
        view.show(
          edit shown,
          has_file: path is not none,
          (edit current, request) => serve(edit current, request, path),
        )
      },
    )
  })

  // If a signal stopped the program, it exits by that signal once main has returned.
  if received is some(signal) { Signals.exit_with_signal(signal) }
  ending
}

fn run(options: Options, chosen: Choices, minutes: Minutes?) -> ui.Ending {
  map = options.map?.path()
  if options.new and map is some(path) {
    io.save_new(path, sketch.sample) catch e { fail Failure { message: "{e.unquoted()}" } }
  }

  opened = sketch_file.load(map) catch e { fail Failure { message: e.message } }
  var app = App.new(opened, chosen, today(), minutes)
  run_on_screen(edit app, map) catch e { fail Failure { message: "can't use the terminal: {e}" } }
}

pub fn main() -> u8 {
  options = cli.read<Options>("shady-walk") catch e { return cli.report(e) }
  chosen = options.choices() catch e { return cli.report(e) }
  minutes = options.chosen_minutes() catch e { return cli.report(e) }
  ending = run(options, chosen, minutes) catch e {
    return io.report(1, "shady-walk: {system.unquoted_line(e.message)}")
  }

  match ending {
    :quit => 0
    :interrupted => 130  // as a shell reports Ctrl-C
  }
}
