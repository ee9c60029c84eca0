// Maps millimeters to a terminal's characters, which are about twice as tall as they're wide.
import ./geometry { Point, Rect }
import ./places { Block, Place }

// `scale` is the millimeters in a column. `left` and `top` are at the first character's corner.
pub data Viewport { left: Int, top: Int, scale: Int, columns: Size, rows: Size }

// Returns the largest view that shows all of `area`, with room for lines along its sides.
pub fn Viewport.fitting(area: Rect, columns: Size, rows: Size) -> Viewport {
  scale =
    max(area.width().ceil_div(max(columns - 2, 1)), area.height().ceil_div(2 * max(rows - 2, 1)))
  Viewport.around(area.middle(), scale, columns, rows)
}

fn Viewport.around(middle: Point, scale: Int, columns: Size, rows: Size) -> Viewport {
  Viewport {
    left: middle.x - columns * scale / 2,
    top: middle.y - rows * scale,
    scale,
    columns,
    rows,
  }
}

const max_zoom = 16

// How closely the tiler is looking, and how many millimeters away from what's selected.
pub data Camera { zoom: Int = 1, dx: Int = 0, dy: Int = 0 }

pub fn Camera.zoom_in(edit self) {
  if @zoom < max_zoom { @zoom *= 2 } else { self = Camera {} }
}

// Moves by about a quarter of what's in view, and stops once it's past all of the area.
pub fn Camera.pan(edit self, right: Int, down: Int, area: Rect) {
  if @zoom == 1 { return }
  step = max(area.width(), area.height()).ceil_div(4 * @zoom)
  @dx = (@dx + right * step).clamp(-area.width(), area.width())
  @dy = (@dy + down * step).clamp(-area.height(), area.height())
}

pub fn Camera.recenter(edit self) { self = Camera { zoom: @zoom } }

pub fn Camera.view(self, area: Rect, selected: Rect, columns: Size, rows: Size) -> Viewport {
  whole = Viewport.fitting(area, columns, rows)
  if @zoom == 1 { return whole }
  Viewport.around(selected.moved(@dx, @dy).middle(), whole.scale.ceil_div(@zoom), columns, rows)
}

pub fn Viewport.row_height(self) -> Int { 2 * @scale }

pub fn Viewport.all(self) -> Block { Block { left: 0, top: 0, right: @columns, bottom: @rows } }

pub fn Viewport.has(self, place: Place) -> Bool { @all().has(place) }

// Visits those of a block's characters that are in view, in reading order.
pub fn Viewport.each_place(self, block: Block, visit: fn(Place)) {
  for row in max(block.top, 0)..min(block.bottom, @rows) {
    for column in max(block.left, 0)..min(block.right, @columns) { visit(Place { column, row }) }
  }
}

pub fn Viewport.places_in(self, block: Block) -> List<Place> {
  var places = List<Place>()
  @each_place(block, place => places.push(place))
  places
}

// Returns the millimeters that a character stands for.
pub fn Viewport.rect_of(self, place: Place) -> Rect {
  Rect(@left + place.column * @scale, @top + place.row * @row_height(), @scale, @row_height())
}

pub fn Viewport.middle_of(self, place: Place) -> Point { @rect_of(place).middle() }

// A line at x is drawn in the column whose two corners are on either side of it.
pub fn Viewport.column_of(self, x: Int) -> Int { (x - @left - 1).floor_div(@scale) }
pub fn Viewport.row_of(self, y: Int) -> Int { (y - @top - 1).floor_div(@row_height()) }

// Returns where the lines through a point cross.
pub fn Viewport.place_of(self, point: Point) -> Place {
  Place { column: @column_of(point.x), row: @row_of(point.y) }
}

// Returns the characters between the lines along a rectangle's sides. If it's too thin to have any,
// it gets those that its middle is in, so nothing is too small to be seen.
pub fn Viewport.inside(self, rect: Rect) -> Block {
  middle = rect.middle()
  (left, right) = between(@column_of(rect.left), @column_of(rect.right), @column_of(middle.x))
  (top, bottom) = between(@row_of(rect.top), @row_of(rect.bottom), @row_of(middle.y))
  Block { left, top, right, bottom }
}

fn between(first: Int, last: Int, middle: Int) -> (Int, Int) {
  if last - first >= 2 { (first + 1, last) } else { (middle, middle + 1) }
}

test "all four sides of an area are in view, above the last row" (
  width: u16,
  height: u16,
  columns: u8,
  rows: u8,
) {
  area = Rect(-700, 40, Int(width) + 1, Int(height) + 1)
  view = Viewport.fitting(area, Int(columns) + 3, Int(rows) + 3)
  expect view.column_of(area.left) >= 0 and view.column_of(area.right) < view.columns
  expect view.row_of(area.top) >= 0 and view.row_of(area.bottom) < view.rows - 1
}
