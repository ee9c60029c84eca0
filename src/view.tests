// A Session runs the view with no terminal.
import ./pattern { Pattern, Tile }
import ./plan { Plan }
import ./samples { gapless, shape, squares }
import ./sheet
import ./slivers

const up = "\x1b[A"
const down = "\x1b[B"
const right = "\x1b[C"
const left = "\x1b[D"

// The program's state, and a screen that shows it.
data Window { app: App, session: ui.Session }

fn Window.new(plan: Plan, size: (Size, Size) = (80, 24)) -> Window {
  Window { app: App(plan), session: ui.Session.new(size) }
}

fn Window.render(edit self) -> Text {
  edit app = @app
  @session.render((edit provider) => with ui.View = edit provider { show(edit app) }).text()
}

// Returns the state and the screen after these keys are typed at a plan.
fn after(keys: Str, plan: Plan = Plan.sample(), save_problem: Str = "") -> (App, Text) {
  var window = Window(plan)
  window.app.save_problem = save_problem
  window.session.send_keys(keys, uses_alt: false)
  screen = window.render()
  (window.app, screen)
}

fn plan_after(keys: Str) -> Plan { after(keys).0.job.plan }

// Whether the screen shows this text, with any number of spaces between its words.
fn shows(keys: Str, text: Str, plan: Plan = Plan.sample()) -> Bool {
  after(keys, plan).1.lines().any(line => line.words().list().join(" ").contains(text))
}

// Returns what's to the right of the picture, row by row.
fn side_panel(screen: Str) -> List<Text> {
  screen.lines().map(
    line => line.pad_end(80).char_list().last_items(side_width).map(glyph => "{glyph}").join("")
  )
}

// Returns the panel's words, as they're read from row to row.
fn side_text(screen: Str) -> Text { side_panel(screen).join(" ").words().list().join(" ") }

test "the sample bathroom starts with slivers" {
  expect shows("", "Slivers under 60 12") and shows("", "Boxes of 8 5") and shows("", "q quit")
}

test "a new plan has a gap, which brings back slivers that a tight floor was rid of" {
  expect shows("", "Gap at walls 6 mm")
  tight = after("s\r", gapless).0.job
  expect tight.score.slivers == 0 and Job(Plan { ..tight.plan, wall_gap: 6 }).score.slivers == 9
}

test "the whole legend fits, even below a warning" {
  (_, screen) = after("", save_problem: "Not saved")
  expect ["Pattern", "Boxes of 8", "██ sliver", "╳╳ gap or strip", "q quit"].all(
    text => screen.contains(text)
  )
}

test "the arrows slide the pattern by the chosen step, and the cuts follow" {
  expect shows("{right}{right}{up}", "Start 20, -10")
  expect shows("+{left}++{down}--{down}-{right}", "Start -99, 101")
  expect shows("+{left}{up}", "Slivers under 60 0")
}

test "p goes round the patterns, and t turns" {
  expect shows("p", "staggered 1/2") and shows("pppt", "herringbone") and shows("t", "Turned 90°")
  expect plan_after("pppptt") == Plan.sample()
}

test "u undoes each change in turn" {
  expect plan_after("p{left}tu") == plan_after("p{left}")
  expect plan_after("p{left}tuuu") == Plan.sample()
  expect shows("puu", "nothing to undo") and not shows("ut", "nothing to undo")
}

test "the start can't leave the plan" {
  keys = "+" + left.repeat(201)
  expect shows(keys, "Start -20000, 0") and shows(keys, "over 20000 mm")
}

test "a suggestion is previewed, and only changes the plan when it's taken" {
  expect shows("s", "Slivers under 60 0") and shows("s", "instead of 12")
  expect plan_after("s") == Plan.sample() and shows("s\x1b", "Slivers under 60 12")
  expect after("s\r").0.job.score == slivers.Score { slivers: 0, hidden_slivers: 0, narrowest: 60 }
  expect after("s{down}\r").0.job.score.narrowest == 159
  expect shows("s{down}\rs", "No better offset") and plan_after("s\ru") == Plan.sample()
}

test "both counts of slivers are shown whole, with the suggestion" {
  expect side_text(after("e25\t25\rs").1).contains("Slivers: 121 instead of 268 smallest move")
}

test "nothing beside the suggestions is cut off, however many slivers there are" {
  length = each(60, 600, 6000, 40_000)
  shapes = [shape(:room, -20_000, 0, length, each(33, 47))]
  pattern = Pattern { ..squares, tile: Tile { length: 20, width: 20 } }
  save_problem = each("", "Not saved: the file was changed elsewhere")
  (app, screen) = after("s", Plan { ..gapless, shapes, pattern }, save_problem)
  side = side_text(screen)
  expect not side.contains("…")
  expect side.contains("{app.suggestions[0].job.score.slivers} instead of {app.job.score.slivers} ")
  expect app.suggestions.all(suggestion => side.contains(suggestion.merit.title))
}

test "undo drops suggestions that were made for another plan" {
  expect plan_after("psu\r") == Plan.sample()
}

test "a room is drawn from nothing" {
  expect plan_after("2xxxxx").shapes.is_empty() and shows("2xxxx{left}n1", "Boxes of 8 0")
  expect plan_after("2xxxxr+ {right}{right}{up}a {down}").shapes
    == [shape(:room, 0, 0, 2200, 1900), shape(:alcove, 2200, 100, 600, 900)]
}

test "a new doorway adds floor, a wall takes it away, and a fixture only hides it" {
  area = after("").0.job.site.floor.area()
  expect after("2d").0.job.site.floor.area() > area
  expect after("2w").0.job.site.floor.area() == area - 100 * 600
  expect after("2f").0.job.site.floor.area() == area
}

test "m adds a strip, which is moved, resized, removed and undone like any shape" {
  expect shows("2", "m strip leaves a gap") and plan_after("2s") == Plan.sample()
  expect after("2m").0.shape() == shape(:strip, 1225, 0, 10, 1850)
  expect after("2m{left} {right}{up}").0.shape() == shape(:strip, 1215, 0, 20, 1840)
  expect after("2me3\r").0.shape() == shape(:strip, 1225, 0, 3, 1850)
  expect plan_after("2mx") == Plan.sample() and plan_after("2mu") == Plan.sample()
}

test "a new strip stays on the plan, in a room at its very edge" {
  plan = Plan { ..gapless, shapes: [shape(:room, 19_990, -20_000, 10, 40_000)] }
  expect after("2m", plan).0.shape() == shape(:strip, 19_990, -20_000, 10, 40_000)
}

test "moving the tub over a sliver discounts it" {
  expect shows("2b+{down}{down}1", "Hidden slivers 1")
}

test "a shape can't shrink to nothing or leave the plan" {
  expect shows("2nn+ {up}{up}", "nothing of it")
    and plan_after("2nn+ {up}{up}").shapes[2].depth == 20
  expect shows("2f+" + up.repeat(201), "over 20000 mm")
}

test "undoing a new shape selects one that's still there" {
  expect after("2tu").0.shape()?.kind == :tub and plan_after("2tu") == Plan.sample()
}

test "z zooms in and then back out, and hjkl look around" {
  expect shows("z", "zoom 2×") and after("z").1 != after("").1 and after("zhzzzz").1 == after("").1
  expect after("zh").1 != after("z").1 and after("zhjkl").1 == after("z").1
}

type Screenful = Int where 0 <= it <= 120

test "no run of keys panics, at any size" (choices: List<u8>, columns: Screenful, rows: Screenful) {
  var window = Window(Plan.sample(), (columns, rows))
  _ = window.render()
  for choice in choices.first_items(25) {
    events = window.session.active_events()
    window.session.send_event(events[choice % events.size])
    _ = window.render()
    expect window.app.job.plan.shapes.is_empty() or window.app.shape() is not none
  }
}

test "exact sizes are typed into a form" {
  expect shows("e450{down}150\r", "Tile 450 × 150")
  expect shows("e300{down}600\r", "Tile 600 × 300") and not shows("e300{down}600\r", "Esc cancel")
  expect plan_after("2e3000\t\t-20\r").shapes[0] == shape(:room, -20, 0, 3000, 1850)
  expect plan_after("e450\x1b") == Plan.sample() and after("2xxxxe").0.form is none
}

test "a form that's refused stays open, and its keys don't reach the plan" {
  expect shows("e4pq\r", "type a whole number") and plan_after("e4pq\r") == Plan.sample()
  expect shows("e4pq\r\x7f\x7f00\r", "Tile 400 × 300")
}

test "the offcuts screen shows which cuts share a tile" {
  expect shows("3", "Tiles saved 5") and shows("3{up}", "Tile 17 gives")
  expect after("3").0.stock()?.pieces.size == 2
  expect shows("3", "only factory edges") and shows("3f", "any edges")
  expect after("3f").0.job.stocks.size < after("3").0.job.stocks.size
  expect shows("2xxxx3{down}", "nothing to cut")
}

test "a tile's first four cuts are listed, and then how many more it gives and what's left" {
  var plan = Plan { ..gapless, shapes: [shape(:room, 0, 0, 333, 1815)], pattern: squares }
  plan.saw.keeps_edges = false
  side = side_text(after("3", plan).1)
  cuts = [1, 2, 3, 4].map(cut => "░ Cut {cut} 30 × 300").join(" ")
  expect side.contains("Tile 1 gives 1, 2, 3, 4,") and not side.contains("Tile 2")
  expect side.contains("{cuts} and 2 more · Left over 108 × 300")
}

// Returns the rows inside the outline of the sample's sawn tile with this number.
fn rows_on_saw(tile: Size) -> List<Text> {
  sides = side_panel(after("s\r3" + down.repeat(tile - 1)).1).map(side => copy side.trim())
  sides.filter(side => side.starts_with("┃") and side.ends_with("┃") and side.count("┃") == 2)
}

test "a notched piece is drawn as one piece" {
  expect rows_on_saw(6) == [
    "┃░░░░░░░░░░░░░░░░░░░░░░░┃",
    "┃░░                     ┃",
    "┃░░        12           ┃",
    "┃░░                     ┃",
    "┃░░                     ┃",
  ]
  expect rows_on_saw(1)[1] == "┃          20░░░░░░░░░░░┃"
  expect rows_on_saw(2)[1] == "┃░░░░░░░░░░21░░         ┃"
}

test "the sheet scrolls, and follows an undo" {
  expect shows("p4", "Pattern staggered 1/2") and shows("p4u", "Pattern straight")
  expect shows("4\x1b[F", "Buy 5 boxes of 8.")
  expect after("4p").0.prints_sheet and not after("4q").0.prints_sheet
}

test "the sample's chalk marks are on the Sheet screen" {
  screen = after("4\x1b[6~\x1b[6~").1.replace("┃", "")  // That's the scroll bar.
  expect screen.lines().map(line => line.trim_end()).join("\n").contains("""

    CHALK MARKS
    Snap each line between its two marks.
    ║  1809 from the left wall, 100 from the top wall
    ║  1809 from the left wall, 100 from the bottom wall
    ═  909 from the top wall, 100 from the left wall
    ═  909 from the top wall, 100 from the right wall

    CUT LIST
    """)
}

test "the way to saw first is on the Sheet screen" {
  keys = "s\r4\x1b[F" + up.repeat(4)
  expect shows(keys, "For each piece, first saw right through the way shown, and then trim it.")
  expect shows(keys, "Tile Cut Size Sawn at Saw first Turned clockwise")
  expect shows(keys, "15 60 × 300 540, 0 down 180° from how it's laid")
}

test "all of a large floor's areas are on the screen" {
  plan = Plan { ..gapless, shapes: [shape(:room, 0, 0, 12_000, 12_000)], wall_gap: 50 }
  expect shows("4", "144,000,000 mm² =", plan) and shows("4", "of grout", plan)
  expect shows("4", "+ 2,390,000 of gap", plan)
}

test "the Floor line takes a second row only if it's over 78 characters" {
  (side, length, gap) = each((3170, 78, "+ 75,936 of gap"), (4000, 79, "+ 95,856 of gap"))
  (app, screen) = after("4", Plan { ..Plan.sample(), shapes: [shape(:room, 0, 0, side, side)] })
  printed = sheet.sheet(app.job)
  line = printed.lines()[5]
  expect line.starts_with("Floor ") and line.ends_with(gap) and line.char_count() == length

  rows = screen.replace("┃", "").lines().map(row => copy row.trim_end())  // That's the scroll bar.
  if length == 78 {
    expect rows[6] == line and rows[7].starts_with("Slivers")
  } else {
    expect rows[6] == line.trim_suffix(" {gap}") and rows[7] == "         {gap}"
  }
}

test "the selected room doesn't hide the tub that's in it" {
  expect shows("2", "░░") and shows("2", "┃░░·····")
}

test "the advice to zoom in doesn't cover a sliver" {
  // The plan just fills the picture's height, so the alcove's sliver is in the very first row.
  shapes = [shape(:room, 0, 0, 9090, 7748), shape(:alcove, 303, -4, 300, 4)]
  (app, screen) = after("", Plan { ..gapless, shapes, pattern: squares })
  expect app.job.score.slivers == 1 and screen.contains("Zoom in to see the joints.")
  expect screen.lines()[1].contains("█")
}
