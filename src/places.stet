// Where characters are in a picture. These count columns and rows from its top left, and may be out
// of view. A `Point` or a `Rect` is always in millimeters.
import ./geometry { Side }

pub data Place { column: Int, row: Int }

pub fn Place.toward(self, side: Side, steps: Int) -> Place {
  match side {
    :left => Place { ..self, column: @column - steps }
    :right => Place { ..self, column: @column + steps }
    :top => Place { ..self, row: @row - steps }
    :bottom => Place { ..self, row: @row + steps }
  }
}

pub fn Place.steps_to(self, other: Place) -> Int {
  (other.column - @column).abs() + (other.row - @row).abs()
}

// The columns from `left` up to `right`, in the rows from `top` up to `bottom`. It may be empty.
pub data Block { left: Int, top: Int, right: Int, bottom: Int }

pub fn Block.new(first: Place, columns: Int, rows: Int) -> Block {
  Block {
    left: first.column,
    top: first.row,
    right: first.column + columns,
    bottom: first.row + rows,
  }
}

// Returns the block with these at its top left and its bottom right.
pub fn Block.spanning(first: Place, last: Place) -> Block {
  Block { left: first.column, top: first.row, right: last.column + 1, bottom: last.row + 1 }
}

pub fn Block.columns(self) -> Int { @right - @left }
pub fn Block.rows(self) -> Int { @bottom - @top }

pub fn Block.middle(self) -> Place {
  Place { column: @left + @columns() / 2, row: @top + @rows() / 2 }
}

pub fn Block.has(self, place: Place) -> Bool {
  @left <= place.column < @right and @top <= place.row < @bottom
}

// Moves each side outward, or inward by a negative number.
pub fn Block.grown(self, columns: Int, rows: Int) -> Block {
  Block { left: @left - columns, top: @top - rows, right: @right + columns, bottom: @bottom + rows }
}
