// A slow model of the saw, which goes by what the sheet lists.
import ./bands { Way }
import ./geometry { Rect }
import ./reading { SawnPiece }

// Saws one tile's pieces in their order, and each in its way, keeping every part that comes off.
// Returns the part that held each piece when its turn came, or none if one was spoiled before that.
pub fn saw_as_listed(tile: Rect, pieces: [SawnPiece], kerf: Size) -> List<Rect>? {
  var parts: List<Rect> = [tile], holders = List<Rect>()
  for piece in pieces {
    area = piece.area
    holder = try parts.find_where(part => part.contains(area))
    part = parts.remove(holder)
    slice = match piece.first {
      :across => Rect { ..area, left: part.left, right: part.right }
      :down => Rect { ..area, top: part.top, bottom: part.bottom }
    }

    parts.append(part.minus(slice.grown(kerf)) + slice.minus(area.grown(kerf)))
    holders.push(part)
  }

  holders
}

// Returns the way to saw a piece out of `whole`, if it needs just one.
pub fn only_way(piece: Rect, whole: Rect) -> Way? {
  needs_across = piece.height() < whole.height()
  needs_down = piece.width() < whole.width()
  if needs_across == needs_down { return none }
  if needs_across { :across } else { :down }
}

pub fn turned_clockwise(rect: Rect, degrees: Int) -> Rect {
  if degrees == 0 { return rect }
  turned_clockwise(Rect(-rect.bottom, rect.left, rect.height(), rect.width()), degrees - 90)
}

fn listed(area: Rect, first: Way) -> SawnPiece {
  SawnPiece { tile: 1, cut: 1, area, first, degrees: 0 }
}

test "the saw needs its own width between two pieces" {
  pieces = [listed(Rect(0, 0, 9, 5), :across), listed(Rect(0, 7, 9, 5), :across)]
  expect saw_as_listed(Rect(0, 0, 9, 12), pieces, 2) is not none
  expect saw_as_listed(Rect(0, 0, 9, 12), pieces, 3) is none
}

test "pieces that no straight cut can part are spoiled, whichever is sawn first and however" {
  pinwheel = [Rect(0, 0, 2, 1), Rect(2, 0, 1, 2), Rect(1, 2, 2, 1), Rect(0, 1, 1, 2)]
  (start, way) = (each(0..4), each(Way.all))
  pieces = List.filled_by(4, at => listed(pinwheel[(start + at) % 4], way))
  expect saw_as_listed(Rect(0, 0, 3, 3), pieces, 0) is none
}
