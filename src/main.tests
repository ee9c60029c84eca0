// These tests run the real main on a fake terminal. Time is simulated, so waiting takes no time.
import json
import sockets { FakeSignals }
import system { FakeDisk, FakeEnv, FakeLog, FakeStdin, FakeStdout }
import tasks
import unix { FakeTerminal }
import extra/tui
import ./pattern { Pattern }
import ./plan { Plan }
import ./saving { load, to_json }

with Env = FakeEnv.new(),
  Fs, Disk = FakeDisk.new(),
  Log = FakeLog.new(),
  Signals = FakeSignals.new(),
  Stdin = FakeStdin { input: [], stays_open: true },
  Stdout, Console = FakeStdout.new(),
  Terminal = FakeTerminal.new()

test "q quits, and the terminal is put back" {
  // If the q were lost, the program would rightly keep running.
  run_as_written()
  Stdin.after(2s, "q")
  expect main() == 0 and Terminal.mode is :normal
  expect Stdout.out.contains("Slivers")
}

test "Ctrl-C isn't a success" {
  run_as_written()
  Stdin.after(1s, "\x03")
  expect main() == 130
}

test "a change just before Ctrl-C is saved" {
  run_as_written()
  io.save("floor.json", to_json(Plan.sample()))
  Stdin.after(1s, "\x1b[C\x03")
  expect main() == 130 and not Stdout.out.contains(`"shapes"`)
  expect load("floor.json")?.pattern == Plan.sample().pattern.slid(10, 0)
}

test "= works as + does, and Delete as x does" {
  run_as_written()
  Stdin.after(1s, "=\x1b[C2b\x1b[3~q")
  expect main() == 0
  plan = load("floor.json") else panic("nothing was saved")
  expect plan.pattern == Plan.sample().pattern.slid(100, 0)
  expect plan.shapes == Plan.sample().shapes.filter(shape => shape.kind is not :tub)
}

test "the terminal is put back after SIGTERM" {
  run_as_written()  // If the signal were lost, the program would rightly keep running.
  Signals.after(1s, :term)
  _ = main()
  expect Terminal.mode is :normal and Signals.exit_signal == :term
}

test "it says so if there's no terminal" {
  Terminal.attached = false
  expect main() == 1 and Log.lines.any(line => line.contains("can't use the terminal"))
}

test "p on the sheet prints it once the screen has closed" {
  run_as_written()
  Stdin.after(1s, "4p")
  expect main() == 0 and Stdout.out.ends_with("Buy 5 boxes of 8.\nBuy 11 m of edge foam.\n")
}

test "the example in README.md runs as shown" {
  run_as_written()
  Env.arguments = ["bath.json"]
  Stdin.after(1s, "2xxxxre2450\t1850\rtd1e300\t300\r")
  Stdin.after(2s, "s")
  Stdin.after(3s, "\r4p")
  ending = """
    TO BUY
    Whole tiles   35
    Tiles to cut  21
    Spares, 10%    6
    Total         62

    Buy 8 boxes of 8.
    Buy 9 m of edge foam.

    """
  expect main() == 0 and Stdout.out.contains("Slivers: 0 instead of 13")
  expect Stdout.out.ends_with(ending)

  Stdout.out.clear()
  Env.arguments = ["bath.json", "--print"]
  expect main() == 0 and Stdout.out.contains("0 showing (█) and 0 hidden")
  expect Stdout.out.ends_with(ending)
}

test "a plan is saved, and opened again as it was left" {
  run_as_written()
  Stdin.after(1s, "ptq")
  expect main() == 0 and load("floor.json")?.pattern.style == :staggered
  Stdin.after(1s, "pq")
  expect main() == 0
    and load("floor.json")?.pattern is some(Pattern { style: :thirds, is_turned: true, .. })
}

test "a new plan is saved with its gap and its strips" {
  run_as_written()
  Stdin.after(1s, "2mq")
  expect main() == 0
  plan = load("floor.json") else panic("nothing was saved")
  expect plan.wall_gap == 6 and plan.shapes.last()?.kind == :strip
}

test "a change is saved without waiting for the program to end" {
  run_as_written()
  Stdin.after(1s, "t")
  Stdin.after(5s, "q")
  (_, was_saved) = tasks.all(
    () => main(),
    () => {
      _ = tasks.sleep(2s)
      Fs.files.has("floor.json")
    },
  )
  expect was_saved
}

test "a change just before a signal is saved" {
  run_as_written()
  Stdin.after(1s, "t")
  Signals.after(1100ms, :term)
  _ = main()
  expect load("floor.json")?.pattern.is_turned == true
}

test "just looking writes no file" {
  run_as_written()
  Stdin.after(1s, "234q")
  expect main() == 0 and Fs.files.is_empty()
}

test "a plan that can't be saved says so, and is printed at the end" {
  run_as_written()
  Fs.free_bytes = 0
  Stdin.after(1s, "ppp")
  Stdin.after(2s, "q")
  expect main() == 1 and Stdout.out.contains("Not saved") and Stdout.out.contains(`"herringbone"`)
}

test "a save that fails at any point is tried again, and isn't taken for another window's" {
  run_as_written()
  if each(false, true) { io.save("floor.json", to_json(Plan.sample())) }
  changes = each(0..=20)
  Fs.failing_changes = [changes]

  // The plan changes again before the second try, or after it.
  Stdin.after(1s, "p")
  Stdin.after(each(1300ms, 2s), "p")
  Stdin.after(4s, "q")
  expect main() == 0 and not Stdout.out.contains("elsewhere")
  if changes == 20 { expect not Fs.failing_changes.is_empty() }  // So no change was left out.
  expect load("floor.json")?.pattern.style == :thirds
}

// A save's last step, after the file has been replaced, is to sync its folder.
const changes_before_last_sync = 5

// Removes the room from a saved copy of the sample, undoes that and quits. Returns the exit code,
// and whether the warning was showing before the undo, and before quitting.
fn remove_and_undo(failing_syncs: Size) -> (u8, (Bool, Bool)) {
  run_as_written()
  io.save("floor.json", to_json(Plan.sample()))
  Fs.failing_changes = List.filled(failing_syncs, changes_before_last_sync)
  Stdin.after(1s, "2x")
  Stdin.after(1400ms, "u")
  Stdin.after(4s, "q")
  tasks.all(
    () => main(),
    () => {
      _ = tasks.sleep(1350ms)
      expect load("floor.json")?.shapes.size == 3
      was_warned = is_warned()
      _ = tasks.sleep(2s)
      (was_warned, is_warned())
    },
  )
}

fn is_warned() -> Bool {
  var pane = tui.Pane.new(80, 24, 0)
  _ = pane.push(Stdout.out)
  pane.frame(0).text().contains("Not saved")
}

test "an undo that can't be saved keeps the warning, and the plan is printed" {
  expect remove_and_undo(100) == (1, (true, true))
  expect Stdout.out.contains(to_json(Plan.sample()))
}

test "an undo is saved over a change that reached the file, though its save failed" {
  expect remove_and_undo(1) == (0, (true, false))
  expect load("floor.json") == Plan.sample() and not Stdout.out.contains(`"shapes"`)
}

test "a file that isn't a valid plan is left alone" {
  run_as_written()
  valid = to_json(Plan.sample())
  text = each(
    "shopping list",
    valid.replace(`"tiles_per_box": 8`, `"tiles_per_box": 0`),
    valid.replace(`"width": 300`, `"width": 900`),
    valid.replace(`"width": 300`, `"width": 600`).replace(`"length": 600`, `"length": 300`),
    valid.replace(`"left": 2450`, `"left": 19900`),
    valid.replace("start_x", "startx"),
    valid.replace(`"wall_gap": 6`, `"wall_gap": 51`),
    valid.replace(`"wall_gap": 6`, `"wall_gap": -1`),
    valid.replace(`"wall_gap": 6`, `"wall_gap": 6.5`),
    valid.replace(`"wall_gap": 6`, `"wall_gap": null`),
  )
  Fs.files["floor.json"] = copy text.bytes
  Stdin.after(1s, "tq")
  expect main() == 1 and Fs.files["floor.json"] == text.bytes
  expect Log.lines.any(line => line.contains("that file doesn't hold a plan"))
}

test "--print needs a plan, and no terminal" {
  run_as_written()
  Terminal.attached = false
  Env.arguments = ["bath.json", "--print"]
  expect main() == 1 and Log.lines.any(line => line.contains("bath.json"))
  io.save("bath.json", to_json(Plan.sample()))
  expect main() == 0 and Stdout.out == sheet.sheet(Job(Plan.sample()))
}

test "any plan reads back as it was saved" (plan: Plan) {
  expect json.decode_strict<Plan>(to_json(plan)) == plan
}

test "a saved plan with every kind of shape is printed" {
  run_as_written()
  saved = [
    `{"shapes": [`,
    `  {"kind": "room", "left": 0, "top": 0, "width": 2450, "depth": 1850},`,
    `  {"kind": "alcove", "left": 2450, "top": 0, "width": 620, "depth": 940},`,
    `  {"kind": "doorway", "left": 1400, "top": 1850, "width": 760, "depth": 120},`,
    `  {"kind": "tub", "left": 0, "top": 0, "width": 750, "depth": 1700},`,
    `  {"kind": "wall", "left": 1225, "top": 0, "width": 100, "depth": 600},`,
    `  {"kind": "fixture", "left": 1850, "top": 0, "width": 600, "depth": 450}],`,
    ` "pattern": {"style": "herringbone", "tile": {"length": 600, "width": 300}, "grout": 3,`,
    `  "is_turned": true, "start_x": -22, "start_y": 29},`,
    ` "min_width": 60, "saw": {"kerf": 2, "keeps_edges": true},`,
    ` "spares_percent": 10, "tiles_per_box": 8}`,
  ].join("\n")
  Fs.files["floor.json"] = copy saved.bytes
  Env.arguments = ["--print"]
  expect main() == 0 and Stdout.out.contains("5,146,500 mm²")
  expect Stdout.out.contains("herringbone, turned 90°, starting at -22, 29")
}
