// Draws the floor from above. Everything has its own character as well as its own color, so the
// picture can also be printed.
import extra/tui { Frame, Style }
import ./cutting
import ./geometry { Point, Rect, Side }
import ./job { Job }
import ./pattern { Slot }
import ./places { Block, Place }
import ./region { Region }
import ./slivers
import ./stock { Stock }
import ./viewport { Viewport }
import ./widths

pub const whole_style = Style { color: :numbered(248), background: :numbered(238) }
pub const cut_style = Style { color: :numbered(223), background: :numbered(94) }
pub const fixture_style = Style { color: :numbered(110), background: :numbered(24) }
pub const sliver_style = Style { color: :numbered(196), bold: true }
pub const hidden_style = Style { color: :numbered(174) }
pub const line_style = Style { color: :cyan, bold: true }
pub const gap_style = Style { color: :numbered(220) }
const wall_style = Style { bold: true }
const sliver_number_style = Style { color: :numbered(231), background: :numbered(160), bold: true }
const highlight_style = Style { color: :numbered(157), background: :numbered(28) }

const sliver_mark: Char = '█'
const gap_mark: Char = '╳'

// The lines that leave the middle of a character: 0 for none, 1 for a joint and 2 for a wall.
data Arms { up: Int = 0, right: Int = 0, down: Int = 0, left: Int = 0 }

// Every combination of arms, as a number in base 3.
const line_glyphs: List<Char> = (
  " ╴╸╷┐┑╻┒┓╶─╾┌┬┭┎┰┱╺╼━┍┮┯┏┲┳" + "╵┘┙│┤┥╽┧┪└┴┵├┼┽┟╁╅┕┶┷┝┾┿┢╆╈" + "╹┚┛╿┦┩┃┨┫┖┸┹┞╀╃┠╂╉┗┺┻┡╄╇┣╊╋"
).char_list()

fn Arms.glyph(self) -> Char { line_glyphs[@up * 27 + @right * 9 + @down * 3 + @left] }

// A character shows its mark if it has one, or else its arms, or else its fill. If a starting line
// or a sliver is drawn there, `subject` is where that really is on the floor.
data Spot {
  fill: Char = ' ',
  arms: Arms = Arms {},
  mark: Char? = none,
  subject: Point? = none,
  is_label: Bool = false,
  style: Style = Style {},
}

// A strip mustn't cover a wall, a starting line or a sliver.
fn Spot.is_taken(self) -> Bool {
  @subject is not none or [@arms.up, @arms.right, @arms.down, @arms.left].has(2)
}

type Picture { view: Viewport, spots: List<Spot> }

pub fn draw(job: Job, view: Viewport, highlighted: [Rect]) -> Frame {
  var picture = Picture { view, spots: List.filled(view.columns * view.rows, Spot {}) }
  picture.draw_tiles(job)
  for strip in job.site.rim { picture.draw_wall(job.site.floor, strip) }
  picture.draw_starting_lines(job)
  picture.draw_slivers(job)
  if shows_joints(job, view) { picture.number_cuts(job) }
  picture.draw_strips(job)
  picture.name_shapes(job)
  for rect in highlighted { picture.highlight(view.inside(rect)) }
  picture.frame()
}

// Only the border of a large block is highlighted, so that what's in it can still be seen.
fn Picture.highlight(edit self, block: Block) {
  is_thin = min(block.columns(), block.rows()) == 1
  hollow = block.grown(-2, -1)
  for place in @places_in(block) {
    if hollow.has(place) { continue }
    @paint_at(place, spot => {
      spot.fill = '░'
      spot.style.background = highlight_style.background
      if is_thin and not spot.is_label { spot.mark = '░' }
    })
  }
}

// Joints that are closer than this would only be a blur.
pub fn shows_joints(job: Job, view: Viewport) -> Bool {
  job.plan.pattern.tile.width + job.plan.pattern.grout >= view.row_height()
}

// Visits those of the characters that are in view, in reading order.
fn each_place(view: Viewport, block: Block, visit: fn(Place)) {
  for row in max(block.top, 0)..min(block.bottom, view.rows) {
    for column in max(block.left, 0)..min(block.right, view.columns) {
      visit(Place { column, row })
    }
  }
}

fn Picture.places_in(self, block: Block) -> List<Place> {
  var places = List<Place>()
  each_place(@view, block, place => places.push(place))
  places
}

// Returns none if it's out of view.
fn Picture.spot_at(self, place: Place) -> Spot? {
  if @view.has(place) { @spots[place.row * @view.columns + place.column] } else { none }
}

// Changes a character, if it's in view.
fn Picture.paint_at(edit self, place: Place, change: fn(edit Spot)) {
  if @view.has(place) {
    change(edit @spots[place.row * @view.columns + place.column])
  }
}

fn Picture.paint(edit self, block: Block, change: fn(edit Spot)) {
  view = @view
  each_place(view, block, place => @paint_at(place, change))
}

fn Picture.is_free(self, place: Place) -> Bool {
  @spot_at(place) is some(spot) and not spot.is_taken() and not spot.is_label
}

fn slot_on_floor(job: Job, point: Point) -> Slot? {
  if job.site.floor.has(point) { job.plan.pattern.slot_at(point) } else { none }
}

// A character's corner that's in a gap only counts for its tile if some of that is laid within the
// character. So a thin gap hides no joint, and there's no joint beside a tile that isn't laid.
fn slot_at_corner(job: Job, corner: Point, character: Rect) -> Slot? {
  if job.site.tiled.has(corner) { return job.plan.pattern.slot_at(corner) }
  slot = try slot_on_floor(job, corner)
  near = try job.plan.pattern.tile_in(slot).intersection(character)
  if job.site.tiled.area_in(near) > 0 { slot } else { none }
}

fn joint_between(a: Slot?, b: Slot?) -> Int { Int(a is not none and b is not none and a != b) }

// A character has a joint between any two of its corners that are on different tiles.
fn joints_in(job: Job, character: Rect) -> Arms {
  Rect { left, top, right, bottom } = character
  top_left = slot_at_corner(job, Point { x: left, y: top }, character)
  top_right = slot_at_corner(job, Point { x: right, y: top }, character)
  bottom_left = slot_at_corner(job, Point { x: left, y: bottom }, character)
  bottom_right = slot_at_corner(job, Point { x: right, y: bottom }, character)
  Arms {
    up: joint_between(top_left, top_right),
    right: joint_between(top_right, bottom_right),
    down: joint_between(bottom_left, bottom_right),
    left: joint_between(top_left, bottom_left),
  }
}

// Returns a character of the floor as it is before anything is drawn over it.
fn floor_spot(job: Job, character: Rect, has_joints: Bool) -> Spot {
  middle = character.middle()
  if job.site.floor.has(middle) and not job.site.tiled.has(middle) {
    return Spot { fill: gap_mark, style: gap_style }
  }

  arms = if has_joints { joints_in(job, character) } else { Arms {} }
  if job.site.fixtures.has(middle) { return Spot { fill: '·', arms, style: fixture_style } }
  slot = slot_on_floor(job, middle) else return Spot { arms }
  tile = job.plan.pattern.tile_in(slot)
  is_whole = job.site.tiled.area_in(tile) == tile.area()
  Spot { arms, style: if is_whole { whole_style } else { cut_style } }
}

fn Picture.draw_tiles(edit self, job: Job) {
  view = @view
  has_joints = shows_joints(job, view)
  each_place(view, view.all(), place => {
    @paint_at(place, spot => spot = floor_spot(job, view.rect_of(place), has_joints))
  })
}

// Draws whichever sides of a strip of the rim have floor along them.
fn Picture.draw_wall(edit self, floor: Region, strip: Rect) {
  for (dy, y) in [(-1, strip.top), (1, strip.bottom)] {
    for edge in floor.within(Rect(strip.left, y + min(dy, 0), strip.width(), 1)).parts {
      row = @view.row_of(y)
      for column in @view.column_of(edge.left)..@view.column_of(edge.right) {
        @paint_at(Place { column, row }, spot => (spot.arms.right, spot.style) = (2, wall_style))
        @paint_at(
          Place { column: column + 1, row },
          spot => (spot.arms.left, spot.style) = (2, wall_style),
        )
      }
    }
  }

  for (dx, x) in [(-1, strip.left), (1, strip.right)] {
    for edge in floor.within(Rect(x + min(dx, 0), strip.top, 1, strip.height())).parts {
      column = @view.column_of(x)
      for row in @view.row_of(edge.top)..@view.row_of(edge.bottom) {
        @paint_at(Place { column, row }, spot => (spot.arms.down, spot.style) = (2, wall_style))
        @paint_at(
          Place { column, row: row + 1 },
          spot => (spot.arms.up, spot.style) = (2, wall_style),
        )
      }
    }
  }
}

fn Picture.draw_starting_lines(edit self, job: Job) {
  lines = job.lines else return

  // Joints are drawn at the edges of cells, so the lines have to be too. A piece's cell may start
  // behind a wall or a gap, and its line is then drawn where that ends.
  var corner = job.plan.pattern.cell(lines.slot).corner()
  if lines.cut is not none {
    is_sawn = lines.crossing.x > job.plan.pattern.tile_in(lines.slot).left
    x = if is_sawn { lines.crossing.x } else { max(corner.x, lines.across.left) }
    corner = Point { ..lines.crossing, x }
  }

  crossing = @view.place_of(corner)
  across = Block { ..@view.inside(lines.across), top: crossing.row, bottom: crossing.row + 1 }
  down = Block { ..@view.inside(lines.down), left: crossing.column, right: crossing.column + 1 }
  for (line, mark) in [(across, '═'), (down, '║')] {
    @paint(line, spot => {
      (spot.mark, spot.style.color, spot.subject) = (mark, line_style.color, lines.crossing)
    })
  }

  @paint_at(crossing, spot => (spot.mark, spot.subject) = ('╬', lines.crossing))
}

// The slivers that show are drawn last, so that a hidden one can't cover them.
fn Picture.draw_slivers(edit self, job: Job) {
  for (verdict, mark, style) in [
    (slivers.Verdict.hidden_sliver, '▒', hidden_style),
    (slivers.Verdict.sliver, sliver_mark, sliver_style),
  ] {
    for index, cut in job.layout.cuts {
      if job.verdicts[index] != verdict { continue }
      for strip in widths.strips_of(cut) {
        if strip.width >= job.plan.min_width { continue }
        @paint(@view.inside(strip.rect), spot => {
          (spot.mark, spot.style, spot.subject) = (mark, style, strip.rect.middle())
        })
      }
    }
  }
}

fn Picture.number_cuts(edit self, job: Job) {
  for index, cut in job.layout.cuts {
    largest = cut.parts().max_by(part => part.area()) else panic("a piece is never empty")
    if job.verdicts[index] is :sliver {
      @label(largest, "{index + 1}!", sliver_number_style)
    } else {
      @label(largest, "{index + 1}", none)
    }
  }
}

fn Picture.draw_strips(edit self, job: Job) {
  floor = job.site.floor
  for shape in job.plan.shapes {
    if shape.kind is not :strip { continue }
    for part in floor.within(shape.rect()).without_seams().parts {
      for place in @places_for_strip(floor, part) {
        @paint_at(place, spot => spot = Spot { mark: gap_mark, style: gap_style })
      }
    }
  }
}

// A number may interrupt a strip. If no room is left for any of it, it gets the nearest character
// that's free.
fn Picture.places_for_strip(self, floor: Region, strip: Rect) -> List<Place> {
  own = @places_in(@view.inside(strip))
  places =
    own.filter_map(place => @step_aside(floor, strip, place)).filter(place => @is_free(place))
  if own.is_empty() or not places.is_empty() { return places }

  middle = own[own.size / 2]
  free = @places_in(@view.all()).filter(place => @is_free(place))
  nearest = free.min_by(place => (place.steps_to(middle), not floor.has(@view.middle_of(place))))
    else return []

  [nearest]
}

// Where a thin strip's character is taken, it moves sideways over the floor, and if it can, to the
// side that it's really on.
fn Picture.step_aside(self, floor: Region, strip: Rect, place: Place) -> Place? {
  spot = try @spot_at(place)
  if not spot.is_taken() { return place }

  inside = @view.inside(strip)
  middle = strip.middle()
  subject = spot.subject else middle
  var sides = List<Side>()
  if inside.columns() == 1 {
    sides.extend(if middle.x < subject.x { [:left, :right] } else { [:right, :left] })
  }

  if inside.rows() == 1 {
    sides.extend(if middle.y < subject.y { [:top, :bottom] } else { [:bottom, :top] })
  }

  for side in sides {
    for steps in 1..=2 {
      next = place.toward(side, steps)
      if not floor.has(@view.middle_of(next)) { break }
      if @spot_at(next) is some(other) and not other.is_taken() { return next }
    }
  }

  none
}

fn Picture.name_shapes(edit self, job: Job) {
  for shape in job.plan.shapes {
    if shape.kind is not (:doorway | :tub | :fixture) { continue }

    // A doorway is shallow and full of numbers, so its name may go just outside it.
    rect = shape.rect()
    margin = 2 * @view.row_height()
    @label(
      Rect { ..rect, top: rect.top - margin, bottom: rect.bottom + margin },
      shape.kind.name,
      none,
    )
  }
}

// Writes ASCII text in the middle of a rectangle, or else on the row above or below. It's left out
// if it would run into other labels there. Only a sliver's number may cover a sliver's mark, and
// nothing may cover a strip that's been drawn.
fn Picture.label(edit self, rect: Rect, text: Str, style: Style?) {
  inside = @view.inside(rect)
  middle = inside.middle()
  if not (0 <= middle.column < @view.columns) or text.size > @view.columns { return }

  // It moves in from the picture's sides, since part of a number would read as another cut's.
  centered = inside.left + (inside.columns() - text.size).floor_div(2)
  left = centered.clamp(0, @view.columns - text.size)
  for row in [middle.row, middle.row - 1, middle.row + 1] {
    first = Place { column: left, row }
    block = Block(first, text.size, 1)
    var is_free = inside.top <= row < inside.bottom
    @paint(block.grown(1, 0), spot => if spot.is_label { is_free = false })
    @paint(block, spot => if spot.mark == sliver_mark and style != sliver_number_style {
      is_free = false
    })

    @paint(block, spot => if spot.mark == gap_mark { is_free = false })
    if not is_free { continue }
    for at, letter in text.bytes {
      @paint_at(first.toward(:right, at), spot => {
        spot = Spot {
          ..spot,
          mark: Char(letter),
          is_label: true,
          style: style else label_style(spot.style),
        }
      })
    }

    return
  }
}

fn label_style(under: Style) -> Style {
  if under.background is :usual { Style {} } else { Style { ..under, color: :numbered(231) } }
}

fn Picture.frame(self) -> Frame {
  var frame = Frame.new((@view.columns, @view.rows))
  for at, spot in @spots {
    glyph = spot.mark else if spot.arms == Arms {} { spot.fill } else { spot.arms.glyph() }
    frame.put(at % @view.columns, at / @view.columns, "{glyph}", spot.style)
  }

  frame
}

// Draws one tile on the saw. What's neither a piece nor an offcut is waste.
pub fn draw_stock(job: Job, stock: Stock, columns: Size, rows: Size) -> Frame {
  view = Viewport.fitting(stock.outline, columns, rows)
  var picture = Picture { view, spots: List.filled(columns * rows, Spot {}) }
  picture.paint(view.inside(stock.outline), spot => spot = Spot { style: whole_style })
  for offcut in stock.offcuts { picture.paint(view.inside(offcut), spot => spot.fill = '·') }
  for piece in stock.pieces {
    parts = cutting.parts_on_saw(job.layout.cuts[piece.cut], piece)
    on_piece = Spot { fill: '░', style: highlight_style }
    for block in joined_up(view, parts) { picture.paint(block, spot => spot = on_piece) }
    for place in picture.filled_by(parts, piece.area) {
      picture.paint_at(place, spot => spot = on_piece)
    }
  }

  outline = Region().plus(stock.outline)
  for strip in outline.rim() { picture.draw_wall(outline, strip) }
  for piece in stock.pieces {
    picture.label(piece.area, "{piece.cut + 1}", highlight_style)
  }

  picture.frame()
}

// Returns the characters inside each part, and those that join two parts across their seam.
fn joined_up(view: Viewport, parts: [Rect]) -> List<Block> {
  var blocks = parts.map(part => view.inside(part))
  for a in parts {
    for b in parts {
      if a == b { continue }
      if a.moved(0, 1).intersection(b) is some(seam) {
        (top, bottom) = (view.inside(a).bottom - 1, view.inside(b).top + 1)
        blocks.push(Block { ..view.inside(seam), top, bottom })
      } else if a.moved(1, 0).intersection(b) is some(seam) {
        (left, right) = (view.inside(a).right - 1, view.inside(b).left + 1)
        blocks.push(Block { ..view.inside(seam), left, right })
      }
    }
  }

  blocks
}

// Returns each character that lies wholly on the parts, which are all within `bounds`.
fn Picture.filled_by(self, parts: [Rect], bounds: Rect) -> List<Place> {
  @places_in(@view.inside(bounds).grown(1, 1)).filter(place => {
    character = @view.rect_of(place)
    parts.sum(part => part.intersection(character)?.area() else 0) == character.area()
  })
}
