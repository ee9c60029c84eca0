// Draws the floor from above. Everything has its own character as well as its own color, so the
// picture can also be printed.
import extra/tui { Frame, Style }
import ./cutting
import ./geometry { Point, Rect, Side }
import ./grid { Arms, Grid, Line, Spot }
import ./job { Job }
import ./pattern { Slot }
import ./places { Block, Place }
import ./region { Region }
import ./slivers
import ./stock { Stock }
import ./viewport { Viewport }
import ./widths

pub const whole_style = Style { color: :numbered(248), background: :numbered(238) }
pub const cut_style = Style { color: :numbered(223), background: :numbered(94) }
pub const fixture_style = Style { color: :numbered(110), background: :numbered(24) }
pub const sliver_style = Style { color: :numbered(196), bold: true }
pub const hidden_style = Style { color: :numbered(174) }
pub const line_style = Style { color: :cyan, bold: true }
pub const gap_style = Style { color: :numbered(220) }
const sliver_number_style = Style { color: :numbered(231), background: :numbered(160), bold: true }
const highlight_style = Style { color: :numbered(157), background: :numbered(28) }

const sliver_mark: Char = '█'
const gap_mark: Char = '╳'

// A strip mustn't cover a wall, a starting line or a sliver.
fn is_taken(spot: Spot) -> Bool { spot.subject is not none or spot.arms.has(:wall) }

pub fn draw(job: Job, view: Viewport, highlighted: [Rect]) -> Frame {
  var grid = Grid(view)
  draw_tiles(edit grid, job)
  grid.draw_outline(job.site.floor, job.site.rim)
  draw_starting_lines(edit grid, job)
  draw_slivers(edit grid, job)
  if shows_joints(job, view) { number_cuts(edit grid, job) }
  draw_strips(edit grid, job)
  name_shapes(edit grid, job)
  for rect in highlighted { highlight(edit grid, view.inside(rect)) }
  grid.frame()
}

// Only the border of a large block is highlighted, so that what's in it can still be seen.
fn highlight(edit grid: Grid, block: Block) {
  is_thin = min(block.columns(), block.rows()) == 1
  hollow = block.grown(-2, -1)
  for place in grid.view.places_in(block) {
    if hollow.has(place) { continue }
    grid.paint_at(place, spot => {
      spot.fill = '░'
      spot.style.background = highlight_style.background
      if is_thin and not spot.is_label { spot.mark = '░' }
    })
  }
}

// Joints that are closer than this would only be a blur.
pub fn shows_joints(job: Job, view: Viewport) -> Bool {
  job.plan.pattern.tile.width + job.plan.pattern.grout >= view.row_height()
}

fn is_free(grid: Grid, place: Place) -> Bool {
  grid.spot_at(place) is some(spot) and not is_taken(spot) and not spot.is_label
}

fn slot_on_floor(job: Job, point: Point) -> Slot? {
  if job.site.floor.has(point) { job.plan.pattern.slot_at(point) } else { none }
}

// A character's corner that's in a gap only counts for its tile if some of that is laid within the
// character. So a thin gap hides no joint, and there's no joint beside a tile that isn't laid.
fn slot_at_corner(job: Job, corner: Point, character: Rect) -> Slot? {
  if job.site.tiled.has(corner) { return job.plan.pattern.slot_at(corner) }
  slot = try slot_on_floor(job, corner)
  near = try job.plan.pattern.tile_in(slot).intersection(character)
  if job.site.tiled.area_in(near) > 0 { slot } else { none }
}

fn joint_between(a: Slot?, b: Slot?) -> Line {
  if a is not none and b is not none and a != b { :joint } else { :blank }
}

// A character has a joint between any two of its corners that are on different tiles.
fn joints_in(job: Job, character: Rect) -> Arms {
  Rect { left, top, right, bottom } = character
  top_left = slot_at_corner(job, Point { x: left, y: top }, character)
  top_right = slot_at_corner(job, Point { x: right, y: top }, character)
  bottom_left = slot_at_corner(job, Point { x: left, y: bottom }, character)
  bottom_right = slot_at_corner(job, Point { x: right, y: bottom }, character)
  Arms {
    top: joint_between(top_left, top_right),
    right: joint_between(top_right, bottom_right),
    bottom: joint_between(bottom_left, bottom_right),
    left: joint_between(top_left, bottom_left),
  }
}

// Returns a character of the floor as it is before anything is drawn over it.
fn floor_spot(job: Job, character: Rect, has_joints: Bool) -> Spot {
  middle = character.middle()
  if job.site.floor.has(middle) and not job.site.tiled.has(middle) {
    return Spot { fill: gap_mark, style: gap_style }
  }

  arms = if has_joints { joints_in(job, character) } else { Arms {} }
  if job.site.fixtures.has(middle) { return Spot { fill: '·', arms, style: fixture_style } }
  slot = slot_on_floor(job, middle) else return Spot { arms }
  tile = job.plan.pattern.tile_in(slot)
  is_whole = job.site.tiled.area_in(tile) == tile.area()
  Spot { arms, style: if is_whole { whole_style } else { cut_style } }
}

fn draw_tiles(edit grid: Grid, job: Job) {
  view = grid.view
  has_joints = shows_joints(job, view)
  view.each_place(view.all(), place => {
    grid.paint_at(place, spot => spot = floor_spot(job, view.rect_of(place), has_joints))
  })
}

fn draw_starting_lines(edit grid: Grid, job: Job) {
  lines = job.lines else return

  // Joints are drawn at the edges of cells, so the lines have to be too. A piece's cell may start
  // behind a wall or a gap, and its line is then drawn where that ends.
  var corner = job.plan.pattern.cell(lines.slot).corner()
  if lines.cut is not none {
    is_sawn = lines.crossing.x > job.plan.pattern.tile_in(lines.slot).left
    x = if is_sawn { lines.crossing.x } else { max(corner.x, lines.across.left) }
    corner = Point { ..lines.crossing, x }
  }

  crossing = grid.view.place_of(corner)
  across = Block { ..grid.view.inside(lines.across), top: crossing.row, bottom: crossing.row + 1 }
  down = Block { ..grid.view.inside(lines.down), left: crossing.column, right: crossing.column + 1 }
  for (line, mark) in [(across, '═'), (down, '║')] {
    grid.paint(line, spot => {
      (spot.mark, spot.style.color, spot.subject) = (mark, line_style.color, lines.crossing)
    })
  }

  grid.paint_at(crossing, spot => (spot.mark, spot.subject) = ('╬', lines.crossing))
}

// The slivers that show are drawn last, so that a hidden one can't cover them.
fn draw_slivers(edit grid: Grid, job: Job) {
  for (verdict, mark, style) in [
    (slivers.Verdict.hidden_sliver, '▒', hidden_style),
    (slivers.Verdict.sliver, sliver_mark, sliver_style),
  ] {
    for index, cut in job.layout.cuts {
      if job.verdicts[index] != verdict { continue }
      for strip in widths.strips_of(cut) {
        if strip.width >= job.plan.min_width { continue }
        grid.paint(grid.view.inside(strip.rect), spot => {
          (spot.mark, spot.style, spot.subject) = (mark, style, strip.rect.middle())
        })
      }
    }
  }
}

// Only a sliver's number may cover a sliver's mark.
fn number_cuts(edit grid: Grid, job: Job) {
  for index, cut in job.layout.cuts {
    largest = cut.parts().max_by(part => part.area()) else panic("a piece is never empty")
    if job.verdicts[index] is :sliver {
      grid.label(largest, "{index + 1}!", sliver_number_style)
    } else {
      grid.label(largest, "{index + 1}", avoids: [sliver_mark])
    }
  }
}

fn draw_strips(edit grid: Grid, job: Job) {
  floor = job.site.floor
  for shape in job.plan.shapes {
    if shape.kind is not :strip { continue }
    for part in floor.within(shape.rect()).without_seams().parts {
      for place in places_for_strip(grid, floor, part) {
        grid.paint_at(place, spot => spot = Spot { mark: gap_mark, style: gap_style })
      }
    }
  }
}

// A number may interrupt a strip. If no room is left for any of it, it gets the nearest character
// that's free.
fn places_for_strip(grid: Grid, floor: Region, strip: Rect) -> List<Place> {
  own = grid.view.places_in(grid.view.inside(strip))
  places = own
    .filter_map(place => step_aside(grid, floor, strip, place))
    .filter(place => is_free(grid, place))
  if own.is_empty() or not places.is_empty() { return places }

  middle = own[own.size / 2]
  free = grid.view.places_in(grid.view.all()).filter(place => is_free(grid, place))
  nearest = free.min_by(
    place => (place.steps_to(middle), not floor.has(grid.view.middle_of(place)))
  ) else return []

  [nearest]
}

// Where a thin strip's character is taken, it moves sideways over the floor, and if it can, to the
// side that it's really on.
fn step_aside(grid: Grid, floor: Region, strip: Rect, place: Place) -> Place? {
  spot = try grid.spot_at(place)
  if not is_taken(spot) { return place }

  inside = grid.view.inside(strip)
  middle = strip.middle()
  subject = spot.subject else middle
  var sides = List<Side>()
  if inside.columns() == 1 {
    sides.extend(if middle.x < subject.x { [:left, :right] } else { [:right, :left] })
  }

  if inside.rows() == 1 {
    sides.extend(if middle.y < subject.y { [:top, :bottom] } else { [:bottom, :top] })
  }

  for side in sides {
    for steps in 1..=2 {
      next = place.toward(side, steps)
      if not floor.has(grid.view.middle_of(next)) { break }
      if grid.spot_at(next) is some(other) and not is_taken(other) { return next }
    }
  }

  none
}

fn name_shapes(edit grid: Grid, job: Job) {
  for shape in job.plan.shapes {
    if shape.kind is not (:doorway | :tub | :fixture) { continue }

    // A doorway is shallow and full of numbers, so its name may go just outside it.
    rect = shape.rect()
    margin = 2 * grid.view.row_height()
    around = Rect { ..rect, top: rect.top - margin, bottom: rect.bottom + margin }
    grid.label(around, shape.kind.name, avoids: [sliver_mark, gap_mark])
  }
}

// Draws one tile on the saw. What's neither a piece nor an offcut is waste.
pub fn draw_stock(job: Job, stock: Stock, columns: Size, rows: Size) -> Frame {
  view = Viewport.fitting(stock.outline, columns, rows)
  var grid = Grid(view)
  grid.paint(view.inside(stock.outline), spot => spot = Spot { style: whole_style })
  for offcut in stock.offcuts { grid.paint(view.inside(offcut), spot => spot.fill = '·') }
  for piece in stock.pieces {
    parts = cutting.parts_on_saw(job.layout.cuts[piece.cut], piece)
    on_piece = Spot { fill: '░', style: highlight_style }
    for block in joined_up(view, parts) { grid.paint(block, spot => spot = on_piece) }
    for place in filled_by(grid, parts, piece.area) {
      grid.paint_at(place, spot => spot = on_piece)
    }
  }

  outline = Region().plus(stock.outline)
  grid.draw_outline(outline, outline.rim())
  for piece in stock.pieces { grid.label(piece.area, "{piece.cut + 1}", highlight_style) }

  grid.frame()
}

// Returns the characters inside each part, and those that join two parts across their seam.
fn joined_up(view: Viewport, parts: [Rect]) -> List<Block> {
  var blocks = parts.map(part => view.inside(part))
  for a in parts {
    for b in parts {
      if a == b { continue }
      if a.moved(0, 1).intersection(b) is some(seam) {
        (top, bottom) = (view.inside(a).bottom - 1, view.inside(b).top + 1)
        blocks.push(Block { ..view.inside(seam), top, bottom })
      } else if a.moved(1, 0).intersection(b) is some(seam) {
        (left, right) = (view.inside(a).right - 1, view.inside(b).left + 1)
        blocks.push(Block { ..view.inside(seam), left, right })
      }
    }
  }

  blocks
}

// Returns each character that lies wholly on the parts, which are all within `bounds`.
fn filled_by(grid: Grid, parts: [Rect], bounds: Rect) -> List<Place> {
  grid.view.places_in(grid.view.inside(bounds).grown(1, 1)).filter(place => {
    character = grid.view.rect_of(place)
    parts.sum(part => part.intersection(character)?.area() else 0) == character.area()
  })
}
