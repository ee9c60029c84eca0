// tiles [FILE] [--print]
//
// Lays out floor tiles on the terminal until the user quits. The plan is saved as it changes.
import cli
import file_changes
import io
import json
import screen_io { ScreenIo }
import terminal
import extra/term_ui as ui
import ./app { App }
import ./job { Job }
import ./plan { Plan }
import ./sheet
import ./view

// Slides a tile pattern under a room's outline, and works out the cuts and the boxes to buy.
data Options {
  file: cli.File?,  // where the plan is kept (floor.json, if it's left out)
  print: Bool,      // print the plan's sheet, and don't open the screen
}

Options is cli.Cli { file as "FILE" }

// No file is written except by `save_changes`, which looks at what it holds first.
claim never uses files except [io.read, save_changes]

// How long the program has to finish after a signal such as SIGTERM. A large floor may still be
// being laid out, and any limit could end the program before it has saved or printed the plan.
const time_to_stop = forever
const save_interval = 250ms

type Failure { message: LogLine }

type State {
  app: App,
  // The plan as it was opened or last saved, or none if a save that failed has replaced it since.
  saved: Plan?,
  // What the file held then, if there was one.
  contents: List<u8>?,
  // What that failed save wrote. It may be in the file all the same, as when only the last sync
  // failed, and mustn't be taken for another window's work.
  attempted: List<u8>? = none,
  has_changed_file: Bool = false,
}

// Returns none if there's no such file.
fn read(path: Path) -> List<u8>? {
  io.read(path) catch e {
    if e.reason is :missing { return none }
    fail Failure { message: "can't read the plan: {e}" }
  }
}

fn from_json(bytes: [u8]) -> Plan {
  // A field that's unknown is refused, since the next save would drop it.
  json.decode_strict<Plan>(bytes) catch e {
    fail Failure { message: "that file doesn't hold a plan: {e}" }
  }
}

fn is_json_for(bytes: [u8], plan: Plan) -> Bool {
  (from_json(bytes) == plan) catch _ { false }
}

pub fn to_json(plan: Plan) -> Text { json.pretty(json.encode(plan)) + "\n" }

// It's false if the file can't be read, since it may then hold anything.
fn is_unchanged(path: Path, since: file_changes.Snapshot) -> Bool {
  (file_changes.snapshot(path).bytes == since.bytes) catch _ { false }
}

// If this succeeds, the file holds the plan, or else this window has changed neither of them. It
// fails with `changed`, and leaves the file alone, if that holds anything but this window's own.
fn save_changes(path: Path, edit state: State) {
  claim never uses files except [file_changes.snapshot, file_changes.Snapshot.replace_if_unchanged]
  claim before file_changes.Snapshot.replace_if_unchanged(found, _, _, _) {
    found.bytes is none or found.bytes == old state.contents or found.bytes == old state.attempted
  }

  plan = state.app.job.plan
  if plan == state.saved and not state.has_changed_file { return }
  found = file_changes.snapshot(path)
  if plan == state.saved and found.bytes is some(held) and is_json_for(held, plan) { return }
  if found.bytes is not none and found.bytes != state.contents {
    if found.bytes != state.attempted { fail io.error(path, :changed) }
    state.contents = found.bytes
  }

  bytes = to_json(plan).into_bytes()
  found.replace_if_unchanged(path, bytes) catch e {
    if e.reason is not :changed and not is_unchanged(path, found) {
      (state.saved, state.attempted, state.has_changed_file) = (none, bytes, true)
    }

    fail e
  }

  (state.saved, state.contents, state.attempted) = (plan, bytes, none)
  state.has_changed_file = true
}

fn why_not_saved(e: io.Error) -> LogLine {
  if e.reason is :changed { "the file was changed elsewhere" } else { "{e}" }
}

// A save that fails is reported on the screen, and tried again.
fn autosave(path: Path, edit state: State) {
  is_behind = state.app.job.plan != state.saved or not state.app.save_problem.is_empty()
  if is_behind and ui.every("save", save_interval) {
    state.app.save_problem.clear()
    save_changes(path, edit state) catch e {
      state.app.save_problem = "Not saved: {why_not_saved(e)}"
    }
  }
}

fn print_sheet(job: Job) {
  io.write_stdout(sheet.sheet(job)) catch e { fail Failure { message: "can't print: {e}" } }
}

// Takes over the terminal, runs the view until it ends, and then puts the terminal back.
fn run_on_screen(path: Path, edit state: State) -> ui.Ending {
  (ending, received) = terminal.full_screen(time_to_stop, screen => with ScreenIo = screen.io() {
    ui.run(edit state, (edit draft, edit provider) => with ui.View = edit provider {
      view.show(edit draft.app)
      autosave(path, edit draft)
    })
  }) catch e {
    fail Failure { message: "can't use the terminal: {e}" }
  }

  // If a signal stopped the program, it exits by that signal once main has returned.
  if received is some(signal) { Signals.exit_with_signal(signal) }
  ending
}

fn run(options: Options) -> u8 {
  path: Path = options.file?.path() else "floor.json"
  contents = read(path)
  loaded = contents.map(bytes => from_json(bytes))
  if options.print {
    print_sheet(Job(loaded else fail Failure { message: "{io.error(path, :missing)}" }))
    return 0
  }

  plan = loaded else Plan.sample()
  var state = State { app: App(plan), saved: plan, contents }
  ending = run_on_screen(path, edit state)
  save_changes(path, edit state) catch e {
    Console.print(to_json(state.app.job.plan))
    fail Failure { message: "can't save the plan, so it's printed above: {why_not_saved(e)}" }
  }

  if state.app.prints_sheet { print_sheet(state.app.job) }
  match ending {
    :quit => 0
    :interrupted => 130  // as a shell reports Ctrl-C
  }
}

pub fn main() -> u8 {
  options = cli.read<Options>("tiles") catch e { return cli.report(e) }
  run(options) catch failure { io.report(1, "tiles: {failure.message}") }
}
