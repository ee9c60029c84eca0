// These tests run several copies of the real main, which share one simulated disk.
import extra/tui
import server/scenarios { HostProcess, read_file, remove_file, start_command, write_file }
import ./main { to_json }
import ./plan { Plan }
import ./room

const changed_elsewhere = "Not saved: the file was changed elsewhere"
const right = "\x1b[C"
const down = "\x1b[B"

// Opens floor.json in a process and a terminal of its own.
fn open_window() -> HostProcess {
  window = start_command("", has_terminal: true)
  scenarios.wait(1s)
  window
}

// Types the keys, and leaves time for a save.
fn press(window: HostProcess, keys: Str) {
  window.type_text(keys)
  scenarios.wait(1s)
}

fn screen_of(window: HostProcess) -> Text {
  var pane = tui.Pane.new(80, 24, 0)
  _ = pane.push(window.terminal_output().bytes)
  pane.frame(0).text()
}

fn quit(window: HostProcess) -> Int? {
  window.type_text("q")
  window.wait_for_exit(10s)
}

fn has_printed(window: HostProcess, plan: Plan) -> Bool {
  window.terminal_output().replace("\r", "").contains(to_json(plan))
}

fn slid(plan: Plan, dx: Int, dy: Int) -> Plan {
  Plan { ..plan, pattern: plan.pattern.slid(dx, dy) else panic("it's near the origin") }
}

test "a second window doesn't wipe out what the first has saved" with scenarios {
  scenarios.run(main.main, autostart: false, () => {
    var plan = Plan.sample()
    write_file("floor.json", to_json(plan))
    first = open_window()
    second = open_window()
    press(first, "2f")
    press(second, right)
    expect screen_of(second).contains(changed_elsewhere)
    expect quit(second) == 1 and has_printed(second, slid(plan, 10, 0))

    plan.shapes.push(room.new_shape(:fixture, plan.shapes))
    expect read_file("floor.json") == to_json(plan)
    press(first, "1{down}")
    expect read_file("floor.json") == to_json(slid(plan, 0, 10)) and quit(first) == 0
  })
}

test "a file that has appeared since the window found none is left alone" with scenarios {
  scenarios.run(main.main, autostart: false, () => {
    first = open_window()
    second = open_window()
    press(first, right)
    press(second, down)
    expect screen_of(second).contains(changed_elsewhere)
    expect quit(second) == 1 and quit(first) == 0
    expect read_file("floor.json") == to_json(slid(Plan.sample(), 10, 0))
  })
}

test "a file that was deleted is written again" with scenarios {
  scenarios.run(main.main, autostart: false, () => {
    write_file("floor.json", to_json(Plan.sample()))
    window = open_window()
    remove_file("floor.json")
    press(window, right)
    expect read_file("floor.json") == to_json(slid(Plan.sample(), 10, 0))
    expect quit(window) == 0 and not window.terminal_output().contains("Not saved")
  })
}
