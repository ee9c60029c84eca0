// Maps millimeters to a terminal's characters, which are about twice as tall as they're wide.
import ./geometry { Point, Rect }

// `scale` is the millimeters in a column. `left` and `top` are at the first character's corner.
pub data Viewport { left: Int, top: Int, scale: Int, columns: Size, rows: Size }

// Returns the largest view that shows all of `area`, with room for lines along its sides.
pub fn Viewport.fitting(area: Rect, columns: Size, rows: Size) -> Viewport {
  scale =
    max(area.width().ceil_div(max(columns - 2, 1)), area.height().ceil_div(2 * max(rows - 2, 1)))
  Viewport.around(area.middle(), scale, columns, rows)
}

fn Viewport.around(middle: Point, scale: Int, columns: Size, rows: Size) -> Viewport {
  Viewport {
    left: middle.x - columns * scale / 2,
    top: middle.y - rows * scale,
    scale,
    columns,
    rows,
  }
}

pub fn Viewport.zoomed(self, zoom: Int, middle: Point) -> Viewport {
  if zoom == 1 {
    self
  } else {
    Viewport.around(middle, @scale.ceil_div(zoom), @columns, @rows)
  }
}

pub fn Viewport.row_height(self) -> Int { 2 * @scale }

pub fn Viewport.corner_of(self, column: Int, row: Int) -> Point {
  Point { x: @left + column * @scale, y: @top + row * @row_height() }
}

pub fn Viewport.middle_of(self, column: Int, row: Int) -> Point {
  corner = @corner_of(column, row)
  Point { x: corner.x + @scale / 2, y: corner.y + @scale }
}

// A line at x is drawn in the column whose two corners are on either side of it.
pub fn Viewport.column_of(self, x: Int) -> Int { (x - @left - 1).floor_div(@scale) }
pub fn Viewport.row_of(self, y: Int) -> Int { (y - @top - 1).floor_div(@row_height()) }

// Returns the characters between the lines along a rectangle's sides. If it's too thin to have any,
// it gets those that its middle is in, so nothing is too small to be seen.
pub fn Viewport.inside(self, rect: Rect) -> Rect {
  middle = rect.middle()
  (left, right) = between(@column_of(rect.left), @column_of(rect.right), @column_of(middle.x))
  (top, bottom) = between(@row_of(rect.top), @row_of(rect.bottom), @row_of(middle.y))
  Rect { left, top, right, bottom }
}

fn between(first: Int, last: Int, middle: Int) -> (Int, Int) {
  if last - first >= 2 { (first + 1, last) } else { (middle, middle + 1) }
}

test "all four sides of an area are in view" (width: u16, height: u16, columns: u8, rows: u8) {
  area = Rect(-700, 40, Int(width) + 1, Int(height) + 1)
  view = Viewport.fitting(area, Int(columns) + 3, Int(rows) + 3)
  expect view.column_of(area.left) >= 0 and view.column_of(area.right) < view.columns
  expect view.row_of(area.top) >= 0 and view.row_of(area.bottom) < view.rows
}
