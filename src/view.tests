// A Session runs the view with no terminal.
import ./plan { Plan }
import ./slivers

const up = "\x1b[A"
const down = "\x1b[B"
const right = "\x1b[C"
const left = "\x1b[D"

fn render(edit session: ui.Session, edit app: App) -> Text {
  session.render((edit provider) => with ui.View = edit provider { show(edit app) }).text()
}

// Returns the state and the screen after these keys are typed at the sample bathroom.
fn after(keys: Str) -> (App, Text) {
  var app = App(Plan.sample()), session = ui.Session.new((80, 24))
  session.send_keys(keys, uses_alt: false)
  screen = render(edit session, edit app)
  (app, screen)
}

fn plan_after(keys: Str) -> Plan { after(keys).0.job.plan }

// Whether the screen shows this text, with any number of spaces between its words.
fn shows(keys: Str, text: Str) -> Bool {
  after(keys).1.lines().any(line => line.words().list().join(" ").contains(text))
}

test "the sample bathroom starts with slivers" {
  expect shows("", "Slivers under 60 12") and shows("", "Boxes of 8 5") and shows("", "q quit")
}

test "the arrows slide the pattern by the chosen step, and the cuts follow" {
  expect shows("{right}{right}{up}", "Start 20, -10")
  expect shows("+{left}++{down}--{down}-{right}", "Start -99, 101")
  expect shows("+{left}{up}", "Slivers under 60 0")
}

test "p goes round the patterns, and t turns" {
  expect shows("p", "staggered 1/2") and shows("pppt", "herringbone") and shows("t", "Turned 90°")
  expect plan_after("pppptt") == Plan.sample()
}

test "u undoes each change in turn" {
  expect plan_after("p{left}tu") == plan_after("p{left}")
  expect plan_after("p{left}tuuu") == Plan.sample()
  expect shows("puu", "nothing to undo") and not shows("ut", "nothing to undo")
}

test "the start can't leave the plan" {
  keys = "+" + left.repeat(201)
  expect shows(keys, "Start -20000, 0") and shows(keys, "over 20000 mm")
}

test "a suggestion is previewed, and only changes the plan when it's taken" {
  expect shows("s", "Slivers under 60 0") and shows("s", "instead of 12")
  expect plan_after("s") == Plan.sample() and shows("s\x1b", "Slivers under 60 12")
  expect after("s\r").0.job.score == slivers.Score { slivers: 0, hidden_slivers: 0, narrowest: 60 }
  expect after("s{down}\r").0.job.score.narrowest == 165
  expect shows("s{down}\rs", "No better offset") and plan_after("s\ru") == Plan.sample()
}

test "undo drops suggestions that were made for another plan" {
  expect plan_after("psu\r") == Plan.sample()
}
