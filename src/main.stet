// tiles [FILE] [--print]
//
// Lays out floor tiles on the terminal until the user quits. The plan is saved as it changes.
import cli
import file_changes
import io
import json
import screen_io { ScreenIo }
import terminal
import extra/term_ui as ui
import ./app { App }
import ./job { Job }
import ./plan { Plan }
import ./sheet
import ./view

// Slides a tile pattern under a room's outline, and works out the cuts and the boxes to buy.
data Options {
  file: cli.File?,  // where the plan is kept (floor.json, if it's left out)
  print: Bool,      // print the plan's sheet, and don't open the screen
}

Options is cli.Cli { file as "FILE" }

// No file is written without a look at what it holds.
claim never uses files except [
  io.read,
  file_changes.snapshot,
  file_changes.Snapshot.replace_if_unchanged,
]

// How long the program has to finish after a signal such as SIGTERM.
const time_to_stop = 5s
const save_interval = 250ms

type Failure { message: LogLine }

// `saved` is the plan as it was opened or last saved.
type State { app: App, saved: Plan }

// Returns none if there's no such file.
fn load(path: Path) -> Plan? {
  bytes = io.read(path) catch e {
    if e.reason is :missing { return none }
    fail Failure { message: "can't read the plan: {e}" }
  }

  // A field that's unknown is refused, since the next save would drop it.
  json.decode_strict<Plan>(bytes) catch e {
    fail Failure { message: "that file doesn't hold a plan: {e}" }
  }
}

pub fn to_json(plan: Plan) -> Text { json.pretty(json.encode(plan)) + "\n" }

fn save_changes(path: Path, edit state: State) {
  if state.app.job.plan == state.saved { return }
  io.save(path, to_json(state.app.job.plan))
  state.saved = state.app.job.plan
}

// A save that fails is reported on the screen, and tried again.
fn autosave(path: Path, edit state: State) {
  is_behind = state.app.job.plan != state.saved or not state.app.save_problem.is_empty()
  if is_behind and ui.every("save", save_interval) {
    state.app.save_problem.clear()
    save_changes(path, edit state) catch e { state.app.save_problem = "Not saved: {e}" }
  }
}

fn print_sheet(job: Job) {
  io.write_stdout(sheet.sheet(job)) catch e { fail Failure { message: "can't print: {e}" } }
}

// Takes over the terminal, runs the view until it ends, and then puts the terminal back.
fn run_on_screen(path: Path, edit state: State) -> ui.Ending {
  (ending, received) = terminal.full_screen(time_to_stop, screen => with ScreenIo = screen.io() {
    ui.run(edit state, (edit draft, edit provider) => with ui.View = edit provider {
      view.show(edit draft.app)
      autosave(path, edit draft)
    })
  }) catch e {
    fail Failure { message: "can't use the terminal: {e}" }
  }

  // If a signal stopped the program, it exits by that signal once main has returned.
  if received is some(signal) { Signals.exit_with_signal(signal) }
  ending
}

fn run(options: Options) -> u8 {
  path: Path = options.file?.path() else "floor.json"
  loaded = load(path)
  if options.print {
    print_sheet(Job(loaded else fail Failure { message: "{io.error(path, :missing)}" }))
    return 0
  }

  plan = loaded else Plan.sample()
  var state = State { app: App(plan), saved: plan }
  ending = run_on_screen(path, edit state)
  save_changes(path, edit state) catch e {
    Console.print(to_json(state.app.job.plan))
    fail Failure { message: "can't save the plan, so it's printed above: {e}" }
  }

  if state.app.prints_sheet { print_sheet(state.app.job) }
  match ending {
    :quit => 0
    :interrupted => 130  // as a shell reports Ctrl-C
  }
}

pub fn main() -> u8 {
  options = cli.read<Options>("tiles") catch e { return cli.report(e) }
  run(options) catch failure { io.report(1, "tiles: {failure.message}") }
}
