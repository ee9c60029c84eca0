// Reads a picture back, a character at a time.
import extra/tui { Frame }
import ./geometry { Point }
import ./places { Place }
import ./viewport { Viewport }

// Returns each character by its column and row.
pub fn glyphs_of(frame: Frame) -> Map<Place, Char> {
  var glyphs = Map<Place, Char>()
  for row, line in frame.text().lines() {
    for column, glyph in line.char_list() { glyphs[Place { column, row }] = glyph }
  }

  glyphs
}

pub fn character_at(view: Viewport, point: Point) -> Place {
  Place { column: (point.x - view.left) / view.scale, row: (point.y - view.top) / (2 * view.scale) }
}
