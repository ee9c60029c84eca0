// Draws the floor from above, for both the screen and the printed sheet.
import extra/tui { Frame }
import ./geometry { Point, Rect }
import ./grid { Arms, Grid, Line, Spot }
import ./job { Job }
import ./palette {
  cut_style, fixture_style, gap_mark, gap_style, hidden_style, highlight_style, line_style,
  sliver_mark, sliver_number_style, sliver_style, whole_style,
}
import ./pattern { Slot }
import ./places { Block }
import ./slivers
import ./strips { draw_strips }
import ./viewport { Viewport }
import ./widths

pub fn draw(job: Job, view: Viewport, highlighted: [Rect]) -> Frame {
  var grid = Grid(view)
  draw_tiles(edit grid, job)
  grid.draw_outline(job.site.floor, job.site.rim)
  draw_starting_lines(edit grid, job)
  draw_slivers(edit grid, job)
  if shows_joints(job, view) { number_cuts(edit grid, job) }
  draw_strips(edit grid, job)
  name_shapes(edit grid, job)
  for rect in highlighted { highlight(edit grid, view.inside(rect)) }
  grid.frame()
}

// Only the border of a large block is highlighted, so that what's in it can still be seen.
fn highlight(edit grid: Grid, block: Block) {
  is_thin = min(block.columns(), block.rows()) == 1
  hollow = block.grown(-2, -1)
  for place in grid.view.places_in(block) {
    if hollow.has(place) { continue }
    grid.paint_at(place, spot => {
      spot.fill = '░'
      spot.style.background = highlight_style.background
      if is_thin and not spot.is_label { spot.mark = '░' }
    })
  }
}

// Joints that are closer than this would only be a blur.
pub fn shows_joints(job: Job, view: Viewport) -> Bool {
  job.plan.pattern.tile.width + job.plan.pattern.grout >= view.row_height()
}

fn slot_on_floor(job: Job, point: Point) -> Slot? {
  if job.site.floor.has(point) { job.plan.pattern.slot_at(point) } else { none }
}

// A character's corner that's in a gap only counts for its tile if some of that is laid within the
// character. So a thin gap hides no joint, and there's no joint beside a tile that isn't laid.
fn slot_at_corner(job: Job, corner: Point, character: Rect) -> Slot? {
  if job.site.tiled.has(corner) { return job.plan.pattern.slot_at(corner) }
  slot = try slot_on_floor(job, corner)
  near = try job.plan.pattern.tile_in(slot).intersection(character)
  if job.site.tiled.area_in(near) > 0 { slot } else { none }
}

fn joint_between(a: Slot?, b: Slot?) -> Line {
  if a is not none and b is not none and a != b { :joint } else { :blank }
}

// A character has a joint between any two of its corners that are on different tiles.
fn joints_in(job: Job, character: Rect) -> Arms {
  Rect { left, top, right, bottom } = character
  top_left = slot_at_corner(job, Point { x: left, y: top }, character)
  top_right = slot_at_corner(job, Point { x: right, y: top }, character)
  bottom_left = slot_at_corner(job, Point { x: left, y: bottom }, character)
  bottom_right = slot_at_corner(job, Point { x: right, y: bottom }, character)
  Arms {
    top: joint_between(top_left, top_right),
    right: joint_between(top_right, bottom_right),
    bottom: joint_between(bottom_left, bottom_right),
    left: joint_between(top_left, bottom_left),
  }
}

// Returns a character of the floor as it is before anything is drawn over it.
fn floor_spot(job: Job, character: Rect, has_joints: Bool) -> Spot {
  middle = character.middle()
  if job.site.floor.has(middle) and not job.site.tiled.has(middle) {
    return Spot { fill: gap_mark, style: gap_style }
  }

  arms = if has_joints { joints_in(job, character) } else { Arms {} }
  if job.site.fixtures.has(middle) { return Spot { fill: '·', arms, style: fixture_style } }
  slot = slot_on_floor(job, middle) else return Spot { arms }
  tile = job.plan.pattern.tile_in(slot)
  is_whole = job.site.tiled.area_in(tile) == tile.area()
  Spot { arms, style: if is_whole { whole_style } else { cut_style } }
}

fn draw_tiles(edit grid: Grid, job: Job) {
  view = grid.view
  has_joints = shows_joints(job, view)
  view.each_place(view.all(), place => {
    grid.paint_at(place, spot => spot = floor_spot(job, view.rect_of(place), has_joints))
  })
}

fn draw_starting_lines(edit grid: Grid, job: Job) {
  lines = job.lines else return

  // Joints are drawn at the edges of cells, so the lines have to be too. A piece's cell may start
  // behind a wall or a gap, and its line is then drawn where that ends.
  var corner = job.plan.pattern.cell(lines.slot).corner()
  if lines.cut is not none {
    is_sawn = lines.crossing.x > job.plan.pattern.tile_in(lines.slot).left
    x = if is_sawn { lines.crossing.x } else { max(corner.x, lines.across.left) }
    corner = Point { ..lines.crossing, x }
  }

  crossing = grid.view.place_of(corner)
  across = Block { ..grid.view.inside(lines.across), top: crossing.row, bottom: crossing.row + 1 }
  down = Block { ..grid.view.inside(lines.down), left: crossing.column, right: crossing.column + 1 }
  for (line, mark) in [(across, '═'), (down, '║')] {
    grid.paint(line, spot => {
      (spot.mark, spot.style.color, spot.subject) = (mark, line_style.color, lines.crossing)
    })
  }

  grid.paint_at(crossing, spot => (spot.mark, spot.subject) = ('╬', lines.crossing))
}

// The slivers that show are drawn last, so that a hidden one can't cover them.
fn draw_slivers(edit grid: Grid, job: Job) {
  for (verdict, mark, style) in [
    (slivers.Verdict.hidden_sliver, '▒', hidden_style),
    (slivers.Verdict.sliver, sliver_mark, sliver_style),
  ] {
    for index, cut in job.layout.cuts {
      if job.verdicts[index] != verdict { continue }
      for measurement in widths.measurements_of(cut) {
        if measurement.width >= job.plan.min_width { continue }
        grid.paint(grid.view.inside(measurement.rect), spot => {
          (spot.mark, spot.style, spot.subject) = (mark, style, measurement.rect.middle())
        })
      }
    }
  }
}

// Only a sliver's number may cover a sliver's mark.
fn number_cuts(edit grid: Grid, job: Job) {
  for index, cut in job.layout.cuts {
    largest = cut.parts().max_by(part => part.area()) else panic("a piece is never empty")
    if job.verdicts[index] is :sliver {
      grid.label(largest, "{index + 1}!", sliver_number_style)
    } else {
      grid.label(largest, "{index + 1}", avoids: [sliver_mark])
    }
  }
}

fn name_shapes(edit grid: Grid, job: Job) {
  for shape in job.plan.shapes {
    if shape.kind is not (:doorway | :tub | :fixture) { continue }

    // A doorway is shallow and full of numbers, so its name may go just outside it.
    rect = shape.rect()
    margin = 2 * grid.view.row_height()
    around = Rect { ..rect, top: rect.top - margin, bottom: rect.bottom + margin }
    grid.label(around, shape.kind.name, avoids: [sliver_mark, gap_mark])
  }
}
