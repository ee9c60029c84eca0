// These tests run several copies of the real main, which share one simulated disk.
import json
import extra/tui
import server/scenarios { HostProcess, read_file, remove_file, start_command, write_file }
import ./main
import ./plan { Plan }
import ./room
import ./saving { to_json }

const changed_elsewhere = "Not saved: the file was changed elsewhere"
const right = "\x1b[C"
const down = "\x1b[B"

// Opens floor.json in a process and a terminal of its own.
fn open_window() -> HostProcess {
  window = start_command("", has_terminal: true)
  scenarios.wait(1s)
  window
}

// Types the keys, and leaves time for a save.
fn press(window: HostProcess, keys: Str) {
  window.type_text(keys)
  scenarios.wait(1s)
}

fn screen_of(window: HostProcess) -> Text {
  var pane = tui.Pane.new(80, 24, 0)
  _ = pane.push(window.terminal_output().bytes)
  pane.frame(0).text()
}

fn quit(window: HostProcess) -> Int? {
  window.type_text("q")
  window.wait_for_exit(10s)
}

fn has_printed(window: HostProcess, plan: Plan) -> Bool {
  window.terminal_output().replace("\r", "").contains(to_json(plan))
}

fn slid(plan: Plan, dx: Int, dy: Int) -> Plan {
  Plan { ..plan, pattern: plan.pattern.slid(dx, dy) else panic("it's near the origin") }
}

test "a second window doesn't wipe out what the first has saved" with scenarios {
  scenarios.run(main.main, autostart: false, () => {
    var plan = Plan.sample()
    write_file("floor.json", to_json(plan))
    first = open_window()
    second = open_window()
    press(first, "2f")
    press(second, right)
    expect screen_of(second).contains(changed_elsewhere)
    expect quit(second) == 1 and has_printed(second, slid(plan, 10, 0))

    plan.shapes.push(room.new_shape(:fixture, plan.shapes))
    expect read_file("floor.json") == to_json(plan)
    press(first, "1{down}")
    expect read_file("floor.json") == to_json(slid(plan, 0, 10)) and quit(first) == 0
  })
}

test "a plan that can't be saved is printed in place of its sheet, and after Ctrl-C"
    with scenarios {
  scenarios.run(main.main, autostart: false, () => {
    write_file("floor.json", to_json(Plan.sample()))
    window = open_window()
    theirs = to_json(slid(Plan.sample(), 0, 10))
    write_file("floor.json", theirs)
    press(window, right)
    expect screen_of(window).contains(changed_elsewhere)
    window.type_text(each("4p", "\x03"))
    expect window.wait_for_exit(10s) == 1 and has_printed(window, slid(Plan.sample(), 10, 0))
    expect not window.terminal_output().contains("TO BUY") and read_file("floor.json") == theirs
  })
}

test "a file that has appeared since the window found none is left alone" with scenarios {
  scenarios.run(main.main, autostart: false, () => {
    first = open_window()
    second = open_window()
    press(first, right)
    press(second, down)
    expect screen_of(second).contains(changed_elsewhere)
    expect quit(second) == 1 and quit(first) == 0
    expect read_file("floor.json") == to_json(slid(Plan.sample(), 10, 0))
  })
}

test "a file that was deleted is written again" with scenarios {
  scenarios.run(main.main, autostart: false, () => {
    write_file("floor.json", to_json(Plan.sample()))
    window = open_window()
    remove_file("floor.json")
    press(window, right)
    expect read_file("floor.json") == to_json(slid(Plan.sample(), 10, 0))
    expect quit(window) == 0 and not window.terminal_output().contains("Not saved")
  })
}

test "of two windows that save at the same time, just one succeeds" with scenarios {
  scenarios.run(main.main, autostart: false, () => {
    if each(false, true) { write_file("floor.json", to_json(Plan.sample())) }
    first = open_window()
    second = open_window()

    // Either may be paused before any of its file operations.
    exit_codes = simulate(only: [], () => {
      first.type_text("{right}q")
      second.type_text("{down}q")
      (first.wait_for_exit(1m), second.wait_for_exit(1m))
    })

    if exit_codes == (0, 1) {
      expect read_file("floor.json") == to_json(slid(Plan.sample(), 10, 0))
    } else {
      expect exit_codes == (1, 0) and read_file("floor.json") == to_json(slid(Plan.sample(), 0, 10))
    }
  })
}

const saved_before_gaps = [
  `{"shapes": [{"kind": "room", "left": 0, "top": 0, "width": 918, "depth": 615}],`,
  ` "pattern": {"style": "straight", "tile": {"length": 300, "width": 300}, "grout": 3,`,
  `  "is_turned": false, "start_x": 6, "start_y": 6},`,
  ` "min_width": 60, "saw": {"kerf": 2, "keeps_edges": true},`,
  ` "spares_percent": 10, "tiles_per_box": 8}`,
].join("\n")

fn shows(window: HostProcess, text: Str) -> Bool {
  screen_of(window).words().list().join(" ").contains(text)
}

test "a plan from before there were gaps has none until one is typed" with scenarios {
  scenarios.run(main.main, autostart: false, () => {
    write_file("floor.json", saved_before_gaps)
    first = open_window()
    expect shows(first, "Gap at walls 0 mm") and shows(first, "Slivers under 60 14")
    expect quit(first) == 0 and read_file("floor.json") == saved_before_gaps

    window = open_window()
    to_gap = "e" + down.repeat(9)
    press(window, "{to_gap}51\r")
    expect shows(window, "Gap at walls: type a whole number") and shows(window, "Esc cancel")
    expect read_file("floor.json") == saved_before_gaps
    press(window, "\x7f\x7f6\r")
    expect shows(window, "Gap at walls 6 mm") and shows(window, "Slivers under 60 0")
    press(window, "u")
    expect shows(window, "Slivers under 60 14")
    press(window, "{to_gap}6\r")
    expect quit(window) == 0

    sheet = scenarios.run_command("--print").stdout
    expect sheet.contains("564,570 mm² = 540,000 of tile + 6,318 of grout + 18,252 of gap")
    expect sheet.contains("║  309 from the left wall, 609 from the right wall")
    expect sheet.contains("═  309 from the top wall, 306 from the bottom wall")
    expect sheet.ends_with("Buy 4 m of edge foam.\n")
  })
}

fn holds(file: Text?, plan: Plan) -> Bool { file is some(text) and json.decode<Plan>(text) == plan }

// `known` is what the window last read or wrote, and `saved` is the plan that it had then.
data Window {
  process: HostProcess,
  plan: Plan,
  past: List<Plan> = [],
  saved: Plan,
  known: Text?,
  has_changed_file: Bool = false,
  is_warned: Bool = false,
}

fn Window.new() -> Window {
  known = read_file("floor.json")
  plan = if known is some(text) { json.decode<Plan>(text) } else { Plan.sample() }
  Window { process: open_window(), plan, saved: plan, known }
}

fn Window.try_to_save(edit self, edit file: Text?) {
  is_behind = @plan != @saved or (@has_changed_file and not holds(file, @plan))
  @is_warned = is_behind and file is not none and file != @known
  if is_behind and not @is_warned {
    file = to_json(@plan)
    (@saved, @known, @has_changed_file) = (@plan, file, true)
  }
}

// What ought to be in the file and in each of two windows.
data Model { file: Text?, windows: List<Window> }

// Lets the windows take turns at saving, until none can.
fn Model.after_saves(self, first: Size) -> Model {
  var model = copy self
  for turn in first..first + 4 {
    edit window = model.windows[turn % 2]
    if window.plan != window.saved or window.is_warned { window.try_to_save(edit model.file) }
  }

  model
}

fn Model.is_what_happened(self) -> Bool {
  read_file("floor.json") == @file and @windows.all(window => {
    screen_of(window.process).contains(changed_elsewhere) == window.is_warned
  })
}

type Which = Int where 0 <= it <= 1

type Step =
  | slide_right(Which)
  | slide_down(Which)
  | undo(Which)
  | quit_and_open(Which)
  | delete
  | rewrite_the_same
  | replace(is_compact: Bool)

fn Model.take_step(edit self, step: Step) {
  match step {
    :slide_right(at) => @windows[at].slide(right, 10, 0)
    :slide_down(at) => @windows[at].slide(down, 0, 10)
    :undo(at) => {
      edit window = @windows[at]
      window.process.type_text("u")
      if window.past.pop() is some(plan) { window.plan = plan }
    }
    :quit_and_open(at) => {
      edit window = @windows[at]
      window.try_to_save(edit @file)
      expect quit(window.process) == Int(window.is_warned)
      expect has_printed(window.process, window.plan) == window.is_warned
      @windows[at] = Window()
    }
    :delete => if @file.take() is not none { remove_file("floor.json") }
    :rewrite_the_same => if @file is some(text) { write_file("floor.json", text) }
    :replace(is_compact) => {
      text = if is_compact { json.encode(Plan.sample()) } else { to_json(Plan.sample()) }
      write_file("floor.json", text)
      @file = text
    }
  }
}

fn Window.slide(edit self, key: Str, dx: Int, dy: Int) {
  @process.type_text(key)
  @past.push(@plan)
  @plan = slid(@plan, dx, dy)
}

test "a window saves just if the file is gone, or holds what it last read or wrote" (
  is_saved: Bool,
  steps: List<Step>,
) with scenarios {
  set_time_limit(120s)
  check_steps(is_saved, steps.first_items(10))
}

test "a window that has saved looks at the file again before it quits quietly" with scenarios {
  detours: List<List<Step>> = [[], [:slide_down(0), :undo(0)], [:undo(0)]]
  elsewhere = each(Step.delete, :rewrite_the_same, :replace(true))
  check_steps(true, [Step.slide_right(0), elsewhere] + each(detours) + [:quit_and_open(0)])
}

test "a window whose plan was respaced elsewhere still quits quietly" with scenarios {
  check_steps(true, [:slide_right(0), :undo(0), :replace(true), :quit_and_open(0)])
}

fn check_steps(is_saved: Bool, steps: [Step]) {
  scenarios.run(main.main, autostart: false, () => {
    if is_saved { write_file("floor.json", to_json(Plan.sample())) }
    var model = Model { file: read_file("floor.json"), windows: [Window(), Window()] }
    for step in steps {
      model.take_step(step)
      scenarios.wait(1s)

      // If both windows are waiting to save when the file is deleted, either may be first.
      likely = model.after_saves(0)
      model = if likely.is_what_happened() { likely } else { model.after_saves(1) }
      expect model.is_what_happened()
    }
  })
}

// A save makes six changes to the disk, and this many of them work.
type Working = Int where 0 <= it <= 5

type Mishap = slide | undo | fail_once(Working) | keep_failing(Working) | mend | delete | replace

test "whatever befalls the file, a plan ends up in it or is printed, unless nothing was changed" (
  is_saved: Bool,
  mishaps: List<Mishap>,
) with scenarios {
  set_time_limit(120s)
  check_ending(is_saved, mishaps.first_items(10))
}

test "a change is undone after its save has failed at any step, and whatever follows"
    with scenarios {
  working = each(0..=5)
  failure = each(Mishap.fail_once(working), Mishap.keep_failing(working))
  check_ending(each(false, true), [failure, :slide, each(Mishap.mend, :delete, :replace), :undo])
}

// This goes by what's seen of the file, and knows nothing of what a window remembers.
fn check_ending(is_saved: Bool, mishaps: [Mishap]) {
  scenarios.run(main.main, autostart: false, () => {
    if is_saved { write_file("floor.json", to_json(Plan.sample())) }
    window = open_window()
    theirs = to_json(slid(Plan.sample(), 0, 10))
    var slides = 0, has_changed_file = false, is_theirs = false, may_fail = false
    for mishap in mishaps {
      match mishap {
        :slide => window.type_text(right)
        :undo => window.type_text("u")
        :fail_once(working) => fail_changes([working])
        :keep_failing(working) => fail_changes(List.filled(100, working))
        :mend => fail_changes([])
        :delete => if read_file("floor.json") is not none { remove_file("floor.json") }
        :replace => write_file("floor.json", theirs)
      }

      slides = max(slides + Int(mishap is :slide) - Int(mishap is :undo), 0)
      if mishap is :fail_once(_) | :keep_failing(_) | :mend { may_fail = mishap is not :mend }
      if mishap is :delete | :replace { is_theirs = mishap is :replace }

      // That's time for one try at saving, so an undo can come before the next.
      before = read_file("floor.json")
      scenarios.wait(300ms)
      if read_file("floor.json") != before { has_changed_file = true }
    }

    plan = slid(Plan.sample(), 10 * slides, 0)
    exit_code = quit(window)
    file = read_file("floor.json")
    expect exit_code == Int(has_printed(window, plan))
    if is_theirs { expect file == theirs }
    if slides == 0 and not has_changed_file {
      expect exit_code == 0
    } else {
      expect exit_code == 1 or holds(file, plan)
      if not is_theirs and not may_fail { expect exit_code == 0 }
    }
  })
}

fn fail_changes(working: [Int]) {
  scenarios.main_host().edit_disk(disk => disk.failing_changes = copy working)
}
