// Finds where two notches pinch a piece at a slant, as at the waist of a Z. No row or column of
// square millimeters goes across such a place.
import ./geometry { Point, Rect }
import ./region { Region }

// Returns the point in the rectangle's top row or its bottom row, at one end or the other.
spec fn corner(rect: Rect, is_left: Bool, is_top: Bool) -> Point {
  Point {
    x: if is_left { rect.left } else { rect.right - 1 },
    y: if is_top { rect.top } else { rect.bottom - 1 },
  }
}

// The piece has all of the rectangle but one of its top corners, and the corner opposite.
spec fn is_pinched(rect: Rect, piece: Region, from_left: Bool) -> Bool {
  rect.width() > 1 and rect.height() > 1 and every point: Point {
    is_tip = point == corner(rect, from_left, true) or point == corner(rect, not from_left, false)
    if rect.has(point) { piece.has(point) != is_tip }
  }
}

// A neck is a rectangle of the piece, with the tip of a notch in each of two opposite corners.
pub spec fn is_neck(rect: Rect, piece: Region) -> Bool {
  is_pinched(rect, piece, true) or is_pinched(rect, piece, false)
}

// Returns the distance between the two notches, rounded down.
pub fn width_of(neck: Rect) -> Int {
  spec squared = (neck.width() - 2) * (neck.width() - 2) + (neck.height() - 2) * (neck.height() - 2)
  claim result >= 0 and result * result <= squared < (result + 1) * (result + 1)

  (across, down) = (neck.width() - 2, neck.height() - 2)
  (across * across + down * down).isqrt()
}

pub fn necks_of(piece: Region) -> List<Rect> {
  claim every rect in result { is_neck(rect, piece) }
  claim every rect: Rect {
    if is_neck(rect, piece) { result.has(rect) }
  }

  notches = notches_of(piece)
  prove every rect: Rect {
    every from_left: Bool {
      if is_pinched(rect, piece, from_left) { lies_between_two(rect, notches) }
    }
  } by {
    tips_are_in_notches(rect, piece, from_left, notches)
  }

  var found = List<Rect>()
  for at, upper in notches {
    invariant every done in notches[..at] { has_necks_below(found, done, notches, piece) }

    found.append(necks_below(upper, notches, piece))
  }

  found
}

spec fn are_off(notches: [Rect], piece: Region) -> Bool {
  every notch in notches {
    every point: Point { not (notch.has(point) and piece.has(point)) }
  }
}

// They have every point that's off the piece, and shares both a row and a column with it.
spec fn are_notches_of(notches: [Rect], piece: Region) -> Bool {
  are_off(notches, piece) and every a: Point {
    every b: Point {
      point = Point { x: a.x, y: b.y }
      if piece.has(a) and piece.has(b) and not piece.has(point) {
        any notch in notches { notch.has(point) }
      }
    }
  }
}

fn notches_of(piece: Region) -> List<Rect> {
  claim are_notches_of(result, piece)

  if piece.parts.size == 1 { return [] }
  piece.missing_from(piece.bounds() else return []).parts
}

// Returns the rectangle from one notch's tip to the other's, if they face each other at a slant.
fn between(upper: Rect, lower: Rect) -> Rect? {
  left = min(upper.right, lower.right)
  right = max(upper.left, lower.left)
  if left > right or upper.bottom > lower.top { return none }
  Rect { left: left - 1, top: upper.bottom - 1, right: right + 1, bottom: lower.top + 1 }
}

spec fn lies_between_two(rect: Rect, notches: [Rect]) -> Bool {
  any upper in notches {
    any lower in notches { between(upper, lower) == rect }
  }
}

proof fn tips_are_in_notches(rect: Rect, piece: Region, from_left: Bool, notches: [Rect]) {
  require is_pinched(rect, piece, from_left) and are_notches_of(notches, piece)

  claim lies_between_two(rect, notches)

  top = corner(rect, from_left, true)
  bottom = corner(rect, not from_left, false)
  inward = if from_left { 1 } else { -1 }

  // Each notch ends at its tip, since the piece is beside that both ways.
  prove piece.has(Point { ..top, x: top.x + inward }) and piece.has(Point { ..top, y: top.y + 1 })
  prove piece.has(Point { ..bottom, x: bottom.x - inward })
  prove piece.has(Point { ..bottom, y: bottom.y - 1 })
}

spec fn has_necks_below(found: [Rect], upper: Rect, notches: [Rect], piece: Region) -> Bool {
  every lower in notches {
    if between(upper, lower) is some(rect) and is_neck(rect, piece) { found.has(rect) }
  }
}

fn necks_below(upper: Rect, notches: [Rect], piece: Region) -> List<Rect> {
  proved require are_off(notches, piece) and notches.has(upper)

  claim every rect in result { is_neck(rect, piece) }
  claim has_necks_below(result, upper, notches, piece)

  var found = List<Rect>()
  for lower in notches {
    rect = between(upper, lower) else continue
    if is_clear(rect, upper, lower, piece) { found.push(rect) }
  }

  found
}

fn is_clear(rect: Rect, upper: Rect, lower: Rect, piece: Region) -> Bool {
  proved require between(upper, lower) == rect and are_off([upper, lower], piece)

  claim result == is_neck(rect, piece)

  spec from_left = upper.right <= lower.left
  spec top = corner(rect, from_left, true)
  spec bottom = corner(rect, not from_left, false)
  prove every point: Point {
    (rect.has(point) and (upper.has(point) or lower.has(point)))
      == (point == top or point == bottom)
  }

  prove not is_pinched(rect, piece, not from_left)
  piece.within(rect).plus(upper).plus(lower).covers(rect)
}
