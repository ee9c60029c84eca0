// tiles [FILE] [--print]
//
// Lays out floor tiles on the terminal until the user quits. The plan is saved as it changes.
import cli
import io
import screen_io { ScreenIo }
import terminal
import extra/term_ui as ui
import ./app { App }
import ./job { Job }
import ./saving { PlanFile, why_not_saved }
import ./sheet
import ./view

// Slides a tile pattern under a room's outline, and works out the cuts and the boxes to buy.
data Options {
  file: cli.File?,  // where the plan is kept (floor.json, if it's left out)
  print: Bool,      // print the plan's sheet, and don't open the screen
}

Options is cli.Cli { file as "FILE" }

// No file is written except by `save_changes`, which looks at what it holds first.
claim never uses files except [io.read, saving.save_changes]

// How long the program has to finish after a signal such as SIGTERM. A large floor may still be
// being laid out, and any limit could end the program before it has saved or printed the plan.
const time_to_stop = forever
const save_interval = 250ms

type Failure { message: LogLine }

type State { app: App, file: PlanFile }

// A save that fails is reported on the screen, and tried again.
fn autosave(edit state: State) {
  plan = state.app.job.plan
  if state.file.is_behind(plan) and ui.every("save", save_interval) {
    state.app.save_problem.clear()
    state.file.save(plan) catch e { state.app.save_problem = "Not saved: {why_not_saved(e)}" }
  }
}

fn print_sheet(job: Job) {
  io.write_stdout(sheet.sheet(job)) catch e { fail Failure { message: "can't print: {e}" } }
}

// Takes over the terminal, runs the view until it ends, and then puts the terminal back.
fn run_on_screen(edit state: State) -> ui.Ending {
  (ending, received) = terminal.full_screen(time_to_stop, screen => with ScreenIo = screen.io() {
    ui.run(edit state, (edit draft, edit provider) => with ui.View = edit provider {
      view.show(edit draft.app)
      autosave(edit draft)
    })
  }) catch e {
    fail Failure { message: "can't use the terminal: {e}" }
  }

  // If a signal stopped the program, it exits by that signal once main has returned.
  if received is some(signal) { Signals.exit_with_signal(signal) }
  ending
}

fn run(options: Options) -> u8 {
  path: Path = options.file?.path() else "floor.json"
  if options.print {
    print_sheet(Job(saving.load(path) else fail Failure { message: "{io.error(path, :missing)}" }))
    return 0
  }

  (plan, file) = saving.open(path)
  var state = State { app: App(plan), file }
  ending = run_on_screen(edit state)
  state.file.save(state.app.job.plan) catch e {
    Console.print(saving.to_json(state.app.job.plan))
    fail Failure { message: "can't save the plan, so it's printed above: {why_not_saved(e)}" }
  }

  if state.app.prints_sheet { print_sheet(state.app.job) }
  match ending {
    :quit => 0
    :interrupted => 130  // as a shell reports Ctrl-C
  }
}

pub fn main() -> u8 {
  options = cli.read<Options>("tiles") catch e { return cli.report(e) }
  run(options) catch e {
    match e {
      Failure(failure) => io.report(1, "tiles: {failure.message}")
      saving.NotOpened(failure) => io.report(1, "tiles: {failure.message}")
    }
  }
}
