// Finds where two notches pinch a piece at a slant, as at the waist of a Z. No row or column of
// square millimeters goes across such a place.
import ./geometry { Point, Rect, layers }
import ./region { Region }

// Returns the point in the rectangle's top row or its bottom row, at one end or the other.
spec fn corner(rect: Rect, is_left: Bool, is_top: Bool) -> Point {
  Point {
    x: if is_left { rect.left } else { rect.right - 1 },
    y: if is_top { rect.top } else { rect.bottom - 1 },
  }
}

// The piece has all of the rectangle but one of its top corners, and the corner opposite.
spec fn is_pinched(rect: Rect, piece: Region, from_left: Bool) -> Bool {
  rect.width() > 1 and rect.height() > 1 and every point: Point {
    is_tip = point == corner(rect, from_left, true) or point == corner(rect, not from_left, false)
    if rect.has(point) { piece.has(point) != is_tip }
  }
}

// A neck is a rectangle of the piece, with the tip of a notch in each of two opposite corners.
pub spec fn is_neck(rect: Rect, piece: Region) -> Bool {
  is_pinched(rect, piece, true) or is_pinched(rect, piece, false)
}

// Returns the distance between the two notches, rounded down.
pub fn width_of(neck: Rect) -> Int {
  spec squared = (neck.width() - 2) * (neck.width() - 2) + (neck.height() - 2) * (neck.height() - 2)
  claim result >= 0 and result * result <= squared < (result + 1) * (result + 1)

  (across, down) = (neck.width() - 2, neck.height() - 2)
  (across * across + down * down).isqrt()
}

pub fn necks_of(piece: Region) -> List<Rect> {
  claim every rect in result { is_neck(rect, piece) }
  claim every rect: Rect {
    if is_neck(rect, piece) { result.has(rect) }
  }

  if piece.parts.size < 2 {
    prove every rect: Rect {
      every from_left: Bool { not is_pinched(rect, piece, from_left) }
    } by {
      a_neck_takes_two_parts(rect, piece, from_left)
    }

    return []
  }

  bounds = piece.bounds() else panic("it has parts")
  notches = piece.missing_from(bounds).without_seams().parts
  prove every rect: Rect {
    every from_left: Bool {
      if is_pinched(rect, piece, from_left) { lies_between_two(rect, notches) }
    }
  } by {
    tips_are_in_notches(rect, piece, from_left, notches, bounds)
  }

  var found = List<Rect>()
  for at, upper in notches {
    for lower_at, lower in notches {
      invariant every done in notches[..at] { has_necks_below(found, done, notches, piece) }
      invariant has_necks_below(found, upper, notches[..lower_at], piece)

      rect = between(upper, lower) else continue
      proof clear_means_neck(piece, bounds, notches, upper, lower, rect)
      if is_clear(rect, upper, lower, notches) { found.push(rect) }
    }
  }

  found
}

proof fn a_neck_takes_two_parts(rect: Rect, piece: Region, from_left: Bool) {
  claim if is_pinched(rect, piece, from_left) { piece.parts.size >= 2 }

  if is_pinched(rect, piece, from_left) {
    prove piece.has(corner(rect, from_left, false)) and piece.has(corner(rect, not from_left, true))
  }
}

// They're all that the piece lacks of its bounds, and don't overlap.
spec fn are_notches_of(notches: [Rect], piece: Region, bounds: Rect) -> Bool {
  every point: Point {
    layers(notches, point) + Int(piece.has(point)) == Int(bounds.has(point))
  }
}

// Returns the rectangle from one notch's tip to the other's, if they face each other at a slant.
fn between(upper: Rect, lower: Rect) -> Rect? {
  left = min(upper.right, lower.right)
  right = max(upper.left, lower.left)
  if left > right or upper.bottom > lower.top { return none }
  Rect { left: left - 1, top: upper.bottom - 1, right: right + 1, bottom: lower.top + 1 }
}

// No other notch is in the way.
fn is_clear(rect: Rect, upper: Rect, lower: Rect, notches: [Rect]) -> Bool {
  notches.all(other => not other.overlaps(rect) or other == upper or other == lower)
}

spec fn lies_between_two(rect: Rect, notches: [Rect]) -> Bool {
  any upper in notches {
    any lower in notches { between(upper, lower) == rect }
  }
}

proof fn tips_are_in_notches(
  rect: Rect,
  piece: Region,
  from_left: Bool,
  notches: [Rect],
  bounds: Rect,
) {
  require is_pinched(rect, piece, from_left) and are_notches_of(notches, piece, bounds)

  claim lies_between_two(rect, notches)

  top = corner(rect, from_left, true)
  bottom = corner(rect, not from_left, false)
  inward = if from_left { 1 } else { -1 }

  // Each notch ends at its tip, since the piece is beside that both ways.
  prove piece.has(Point { ..top, x: top.x + inward }) and piece.has(Point { ..top, y: top.y + 1 })
  prove piece.has(Point { ..bottom, x: bottom.x - inward })
  prove piece.has(Point { ..bottom, y: bottom.y - 1 })
}

spec fn has_necks_below(found: [Rect], upper: Rect, notches: [Rect], piece: Region) -> Bool {
  every lower in notches {
    if between(upper, lower) is some(rect) and is_neck(rect, piece) { found.has(rect) }
  }
}

proof fn clear_means_neck(
  piece: Region,
  bounds: Rect,
  notches: [Rect],
  upper: Rect,
  lower: Rect,
  rect: Rect,
) {
  require are_notches_of(notches, piece, bounds) and notches.has(upper) and notches.has(lower)
  require between(upper, lower) == rect

  claim is_clear(rect, upper, lower, notches) == is_neck(rect, piece)

  from_left = upper.right <= lower.left
  top = corner(rect, from_left, true)
  bottom = corner(rect, not from_left, false)
  prove every point: Point {
    (rect.has(point) and (upper.has(point) or lower.has(point)))
      == (point == top or point == bottom)
  }

  prove upper.has(top) and lower.has(bottom)
  prove layers(notches, top) == 1 and layers(notches, bottom) == 1
  prove bounds.contains(rect)
  prove not is_pinched(rect, piece, not from_left)
  if is_pinched(rect, piece, from_left) {
    prove every other in notches {
      if other.overlaps(rect) { other == upper or other == lower }
    } by {
      common = Point { x: max(other.left, rect.left), y: max(other.top, rect.top) }
      prove other.has(common) and rect.has(common) and layers(notches, common) == 1
      prove upper.has(common) or lower.has(common)
    }
  }
}
