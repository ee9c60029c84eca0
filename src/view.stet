// What the screen shows, and what each key does.
import tasks
import extra/term_ui as ui
import extra/tui { Key, Run, Style }
import ./app { App, Screen }
import ./geometry { Rect }
import ./job { Job }
import ./palette
import ./picture
import ./room { Kind }
import ./saw_picture
import ./stock { Stock }
import ./viewport { Camera }

const side_width = 26
const dim = Style { dim: true }
const bold = Style { bold: true }
const warning = Style { color: :red, bold: true }

const arrows: List<(Key, Int, Int)> = [(:left, -1, 0), (:right, 1, 0), (:up, 0, -1), (:down, 0, 1)]

pub fn show(edit app: App) {
  ui.intercept_keys(_ => {
    app.notice.clear()  // It lasts until the next key.

    // Once the program is stopped, keys that were typed ahead are dropped. They may have been meant
    // for the suggestions of a search that was given up.
    tasks.is_canceled()
  })

  screen_tabs(edit app)
  if not app.save_problem.is_empty() { ui.text(app.save_problem, style: warning) }
  match app.screen {
    :layout if app.suggestions.is_empty() => layout_screen(edit app)
    :layout => suggestions_screen(edit app)
    :room => room_screen(edit app)
    :offcuts => offcuts_screen(edit app)
    :sheet => sheet_screen(edit app)
  }

  form_dialog(edit app)
  if app.screen is not :sheet { camera_keys(edit app) }
  if ui.is_pressed(:char('u')) { app.undo() }
  if ui.is_pressed(:char('q')) { ui.quit() }
  if not app.notice.is_empty() {
    ui.text(app.notice, style: warning)
  } else if app.screen is :sheet {
    help([("u", "undo"), ("q", "quit")])
  } else if app.camera.zoom == 1 {
    help([("z", "zoom"), ("u", "undo"), ("q", "quit")])
  } else {
    help([("z", "zoom {app.camera.zoom}×"), ("hjkl", "look around"), ("u", "undo"), ("q", "quit")])
  }
}

fn screen_tabs(edit app: App) {
  ui.row(
    () => for screen in Screen.all {
      ui.label(" {screen.key} {screen.title} ", style: Style { reverse: screen == app.screen })
      if ui.is_pressed(:char(screen.key)) { app.go_to(screen) }
    }
  )
}

// The built-in `key_help` would list each arrow by itself, and not fit on a row.
fn help(keys: [(Str, Str)]) {
  ui.styled_text(keys.flat_map(((key, action)) => {
    [Run { text: key, style: bold }, Run { text: " {action}  ", style: dim }]
  }))
}

fn fact(name: Str, value: Str, style: Style = Style {}) {
  ui.row(() => {
    ui.label(name, style: dim)
    ui.label(value, style: style, align: :right, width: :fill)
  })
}

// Unlike `ui.list`, this takes no keys, since the arrows may be moving something else.
fn choice_list(count: Size, selected: Size, line: fn(Size) -> Text) {
  ui.with_size((_, rows) => {
    first = max(selected + 1 - rows, 0)
    for index in first..min(first + rows, count) {
      ui.label(line(index), style: Style { reverse: index == selected })
    }
  })
}

fn step_keys(edit app: App) {
  if ui.is_pressed(:char('+')) or ui.is_pressed(:char('=')) { app.change_step(1) }
  if ui.is_pressed(:char('-')) { app.change_step(-1) }
}

fn camera_keys(edit app: App) {
  if ui.is_pressed(:char('z')) { app.camera.zoom_in() }
  for (letter, right, down) in [('h', -1, 0), ('j', 0, 1), ('k', 0, -1), ('l', 1, 0)] {
    if ui.is_pressed(:char(Char(letter))) { app.camera.pan(right, down, app.job.plan.extent()) }
  }
}

fn floor_picture(job: Job, camera: Camera, highlighted: [Rect]) {
  extent = job.plan.extent()
  ui.canvas((edit frame) => {
    view = camera.view(extent, highlighted.first() else extent, frame.columns, frame.rows)
    frame.put_frame(0, 0, picture.draw(job, view, highlighted))

    // Unlike the first row, the last is always blank while the whole plan is in view.
    if not picture.shows_joints(job, view) {
      frame.put(0, frame.rows - 1, "Zoom in to see the joints.", dim)
    }
  })
}

fn side_by_side(main: fn(), side: fn()) {
  ui.row(height: :fill, gap: 1, () => {
    main()
    ui.column(width: :fixed(side_width), children: side)
  })
}

fn layout_screen(edit app: App) {
  side_by_side(
    () => floor_picture(app.job, app.camera, []),
    () => {
      summary(app.job)
      ui.spacer()
      legend()
    },
  )

  for (key, right, down) in arrows {
    if ui.is_pressed(key) { app.slide(right, down) }
  }

  step_keys(edit app)
  if ui.is_pressed(:char('p')) { app.next_style() }
  if ui.is_pressed(:char('t')) { app.turn() }
  if ui.is_pressed(:char('s')) { app.suggest() }
  if ui.is_pressed(:char('e')) { app.open_tiles_form() }
  help([
    ("←↑↓→", "slide"),
    ("+-", "by {app.step.mm} mm"),
    ("p", "pattern"),
    ("t", "turn"),
    ("s", "suggest"),
    ("e", "edit tiles"),
  ])
}

fn suggestions_screen(edit app: App) {
  previewed = app.suggestions[app.previewed].job
  side_by_side(
    () => floor_picture(previewed, app.camera, []),
    () => {
      summary(previewed)
      ui.separator()
      ui.text("Slivers: {previewed.score.slivers} instead of {app.job.score.slivers}")
      for index, suggestion in app.suggestions {
        style = Style { reverse: index == app.previewed }
        move = "{distance_text(suggestion.dx, '←', '→')} {distance_text(suggestion.dy, '↑', '↓')}"
        ui.label("{suggestion.merit.title.pad_end(14)} {move}", style: style)
      }
    },
  )

  if ui.is_pressed(:up) or ui.is_pressed(:down) or ui.is_pressed(:char('s')) { app.preview_next() }
  if ui.is_pressed(:enter) { app.take_suggestion() }
  if ui.is_pressed(:escape) { app.drop_suggestions() }
  help([("↑↓", "preview"), ("Enter", "move there"), ("Esc", "stay")])
}

fn distance_text(mm: Int, back: Char, forward: Char) -> Text {
  "{if mm < 0 { back } else { forward }}{mm.abs()}"
}

fn summary(job: Job) {
  pattern = job.plan.pattern
  fact("Pattern", pattern.style.title)
  fact("Turned", if pattern.is_turned { "90°" } else { "0°" })
  fact("Tile", "{pattern.tile.length} × {pattern.tile.width}")
  fact("Gap at walls", "{job.plan.wall_gap} mm")
  fact("Start", "{pattern.start_x}, {pattern.start_y}")
  ui.separator()
  slivers_style = if job.score.slivers > 0 { warning } else { Style { color: :green, bold: true } }
  fact("Slivers under {job.plan.min_width}", "{job.score.slivers}", slivers_style)
  fact("Hidden slivers", "{job.score.hidden_slivers}")
  fact("Narrowest showing", narrowest_text(job.score.narrowest))
  ui.separator()
  fact("Whole tiles", "{job.layout.whole_tiles}")
  fact("Cut pieces", "{job.layout.cuts.size}")
  fact("  from tiles", "{job.stocks.size}")
  fact("Spares, {job.plan.spares_percent}%", "{job.order.spares}")
  fact("Boxes of {job.plan.tiles_per_box}", "{job.order.boxes}", bold)
}

fn narrowest_text(narrowest: Int?) -> Text {
  if narrowest is some(width) { "{width} mm" } else { "no cut" }
}

fn legend() {
  legend_row("██", palette.sliver_style, "sliver", "▒▒", palette.hidden_style, "hidden sliver")
  legend_row("12", palette.cut_style, "cut   ", "··", palette.fixture_style, "under fixture")
  legend_row("  ", palette.whole_style, "whole ", "═╬", palette.line_style, "start lines")
  legend_row("╳╳", palette.gap_style, "gap or strip", "", dim, "")
}

fn legend_row(a: Str, a_style: Style, a_name: Str, b: Str, b_style: Style, b_name: Str) {
  ui.styled_text(
    runs: [
      Run { text: a, style: a_style },
      Run { text: " {a_name} ", style: dim },
      Run { text: b, style: b_style },
      Run { text: " {b_name}", style: dim },
    ],
    wraps: false,
  )
}

fn room_screen(edit app: App) {
  selected: List<Rect> = if app.shape() is some(shape) { [shape.rect()] } else { [] }
  side_by_side(() => floor_picture(app.job, app.camera, selected), () => shape_list(app))
  for (key, right, down) in arrows {
    if ui.is_pressed(key) {
      if app.is_resizing { app.resize_shape(right, down) } else { app.move_shape(right, down) }
    }
  }

  step_keys(edit app)
  if ui.is_pressed(:char(' ')) { app.is_resizing = not app.is_resizing }
  if ui.is_pressed(:char('e')) { app.open_shape_form() }
  if ui.is_pressed(:char('n')) { app.select_shape(1) }
  if ui.is_pressed(:char('b')) { app.select_shape(-1) }
  if ui.is_pressed(:char('x')) or ui.is_pressed(:delete) { app.remove_shape() }
  for kind in Kind.all {
    if ui.is_pressed(:char(kind.key)) { app.add_shape(kind) }
  }

  (now, other) = if app.is_resizing { ("resize", "move") } else { ("move", "resize") }
  help([
    ("←↑↓→", now),
    ("Space", other),
    ("+-", "by {app.step.mm} mm"),
    ("e", "edit"),
    ("n b", "next, back"),
    ("x", "remove"),
  ])
}

fn shape_list(app: App) {
  shapes = app.job.plan.shapes
  choice_list(shapes.size, app.shape_index, index => {
    name = shapes[index].kind.name
    name + shapes[index].rect().size_text().pad_start(side_width - name.size)
  })

  if app.shape() is some(shape) { fact("Its top left", "{shape.left}, {shape.top}") }
  fact("Slivers", "{app.job.score.slivers}")
  ui.separator()
  for kind in Kind.all {
    help([("{kind.key}", "{kind.name.pad_end(8)}{kind.effect.title}")])
  }
}

fn form_dialog(edit app: App) {
  edit form = app.form else return
  var is_submitted = false, is_canceled = false
  title = copy form.title
  ui.dialog("form", title, width: :fixed(44), children: () => {
    for edit field in form.fields {
      ui.row(() => {
        ui.label(field.label, width: :fixed(18))
        if ui.text_input(field.label, edit field.typed, placeholder: "{field.present}") {
          is_submitted = true
        }
      })
    }

    ui.text(form.problem, style: warning)
    help([("↑↓", "field"), ("Enter", "apply"), ("Esc", "cancel")])
    if ui.is_pressed(:escape) { is_canceled = true }
  })

  if is_submitted { app.submit_form() }
  if is_canceled { app.form = none }
}

fn offcuts_screen(edit app: App) {
  pieces = app.stock()?.pieces else []
  laid = pieces.flat_map(piece => app.job.layout.cuts[piece.cut].parts())
  side_by_side(
    () => floor_picture(app.job, app.camera, laid),
    () => {
      stock_list(app)
      if app.stock() is some(stock) { stock_details(app.job, stock) }
      ui.separator()
      fact("Tiles saved", "{app.job.tiles_saved()}", bold)
    },
  )

  if ui.is_pressed(:up) { app.select_stock(-1) }
  if ui.is_pressed(:down) { app.select_stock(1) }
  if ui.is_pressed(:char('f')) { app.toggle_factory_edges() }
  edges = if app.job.plan.saw.keeps_edges { "only factory edges" } else { "any edges" }
  help([("↑↓", "choose a tile"), ("f", "{edges} meet the grout")])
}

fn stock_list(app: App) {
  stocks = app.job.stocks
  if stocks.is_empty() { ui.label("There's nothing to cut.") }
  choice_list(stocks.size, app.stock_index, index => {
    numbers = stocks[index].pieces.map(piece => "{piece.cut + 1}").join(", ")
    "Tile {index + 1} gives {numbers}"
  })
}

fn stock_details(job: Job, stock: Stock) {
  ui.canvas(height: :fixed(8), (edit frame) => {
    frame.put_frame(0, 0, saw_picture.draw(job, stock, frame.columns, frame.rows))
  })

  for piece in stock.pieces.first_items(4) { fact("░ Cut {piece.cut + 1}", piece.area.size_text()) }
  if stock.pieces.size > 4 { ui.label("  and {stock.pieces.size - 4} more", style: dim) }
  if stock.offcuts.max_by(offcut => offcut.area()) is some(largest) {
    fact("· Left over", largest.size_text())
  }
}

fn sheet_screen(edit app: App) {
  ui.scroll_list("sheet", app.sheet.size, index => ui.label(app.sheet[index]))
  if ui.is_pressed(:char('p')) {
    app.prints_sheet = true
    ui.quit()
  }

  help([("↑↓ PgUp PgDn", "scroll"), ("p", "quit and print")])
}
