// A slow model of the tiler's tape, which goes by the shapes as they're drawn.
import ./geometry { Point }
import ./room { Shape }
import ./slow_floor { is_drawn_as_floor }

type Ground = no_floor | doorway | other_floor

fn ground_at(shapes: [Shape], x: Int, y: Int) -> Ground {
  if not is_drawn_as_floor(shapes, x, y) { return :no_floor }
  others = shapes.filter(drawn => drawn.kind is not :doorway)
  if is_drawn_as_floor(others, x, y) { :other_floor } else { :doorway }
}

// Follows the face between a square and the next one sideways, both ways, to where it ends.
fn can_find_face(shapes: [Shape], x: Int, y: Int, dx: Int, dy: Int) -> Bool {
  for way in [-1, 1] {
    var at_x = x, at_y = y
    loop {
      near = is_drawn_as_floor(shapes, at_x, at_y)
      far = is_drawn_as_floor(shapes, at_x + dx, at_y + dy)
      if near != far { return true }
      if not near { break }
      (at_x, at_y) = (at_x + way * dy, at_y + way * dx)
    }
  }

  false
}

// Runs a tape from the crossing, a millimeter at a time, and says what it stops at.
pub fn tape(shapes: [Shape], crossing: Point, side: Str, dx: Int, dy: Int) -> Text {
  var x = crossing.x, y = crossing.y, here = ground_at(shapes, x, y)
  loop {
    next = ground_at(shapes, x + dx, y + dy)
    if next is :no_floor { break }
    if here is :other_floor and next is :doorway and can_find_face(shapes, x, y, dx, dy) { break }
    (x, y, here) = (x + dx, y + dy, next)
  }

  // The tape ends on the far side of the last square.
  length = (x + max(dx, 0) - crossing.x).abs() + (y + max(dy, 0) - crossing.y).abs()
  if here is :doorway {
    "{length} from the doorway's {side} edge"
  } else {
    "{length} from the {side} wall"
  }
}

// Walks from the crossing toward an end until that's no more than 100 away, and tapes from there.
pub fn taped_mark(shapes: [Shape], crossing: Point, end: Str, dx: Int, dy: Int) -> Text {
  length = tape(shapes, crossing, end, dx, dy).cut(' ').0.to_int() else panic("it has no length")
  var mark = crossing
  for _ in 100..length { mark = Point { x: mark.x + dx, y: mark.y + dy } }
  beside = if dx == 0 {
    tape(shapes, mark, "left", -1, 0)
  } else {
    tape(shapes, mark, "top", 0, -1)
  }

  "{beside}, {tape(shapes, mark, end, dx, dy)}"
}
