// One tile on the saw. It lies with its length across, and its top left corner at (0, 0).
import ./bands { Way }
import ./geometry { Rect, are_apart }
import ./pattern { Tile }

pub const max_kerf = 20

// The width that the saw's blade turns to dust.
pub type Kerf = Int where 0 <= it <= max_kerf

pub type QuarterTurns = Int where 0 <= it <= 3

// Where the cut with this index comes from, after it's turned clockwise from how it's laid.
// `part` is the part of the tile that holds it when its turn comes. That's sawn right through the
// `first` way, and then the piece's other sides are trimmed.
pub data Placement { cut: Size, turns: QuarterTurns, area: Rect, part: Rect, first: Way }

// Sawing the piece leaves `other` whole. It's clear of the slice that the first cuts take off, or
// else it's in that slice, and clear of the trimming.
spec fn leaves_whole(piece: Placement, other: Rect, kerf: Int) -> Bool {
  slice = match piece.first {
    :across => Rect { ..piece.area, left: piece.part.left, right: piece.part.right }
    :down => Rect { ..piece.area, top: piece.part.top, bottom: piece.part.bottom }
  }

  are_apart(other, slice, kerf) or (slice.contains(other) and are_apart(other, piece.area, kerf))
}

pub type Stock {
  pub readonly outline: Rect,
  pub readonly kerf: Kerf,
  pub readonly pieces: List<Placement>,
  pub readonly offcuts: List<Rect>,
}
  claim @outline.left == 0 and @outline.top == 0 and @outline.height() <= @outline.width()

  // The pieces really fit, with room for the saw between any two.
  claim every piece in @pieces { @outline.contains(piece.area) }
  claim every i, a in @pieces {
    every j, b in @pieces { i == j or are_apart(a.area, b.area, @kerf) }
  }

  // Sawing them in order, each in its way, spoils no later piece and no offcut.
  claim every i, piece in @pieces {
    every j, later in @pieces { j <= i or leaves_whole(piece, later.area, @kerf) }
  }
  claim every piece in @pieces {
    every offcut in @offcuts { leaves_whole(piece, offcut, @kerf) }
  }

  // The offcuts are really left over, after the saw has taken its share.
  claim every offcut in @offcuts { @outline.contains(offcut) }
  claim every offcut in @offcuts {
    every piece in @pieces { are_apart(offcut, piece.area, @kerf) }
  }
  claim every i, a in @offcuts {
    every j, b in @offcuts { i == j or are_apart(a, b, @kerf) }
  }

pub fn Stock.new(tile: Tile, kerf: Kerf) -> Stock {
  outline = Rect(0, 0, tile.length, tile.width)
  Stock { outline, kerf, pieces: [], offcuts: [outline] }
}

// A saw cuts all the way through, so the first cut goes either across or down. If the piece needs
// both, this takes the way that leaves the largest offcut. One that's as deep as the tile only ever
// needs sawing down, even if an earlier cut has already freed it.
pub fn Stock.first_way(self, part: Rect, piece: Rect) -> Way {
  require part.contains(piece)

  if piece.height() == @outline.height() { return :down }
  if piece.width() == part.width() { return :across }
  if piece.height() == part.height() { return :down }
  across = largest_area(leftovers(part, piece, :across, @kerf))
  down = largest_area(leftovers(part, piece, :down, @kerf))
  if across >= down { :across } else { :down }
}

// Saws a piece out of one of the offcuts, and keeps what's left of that.
pub fn Stock.saw(edit self, offcut: Size, piece: Placement) {
  require offcut < @offcuts.size and @offcuts[offcut] == piece.part
  require piece.part.contains(piece.area)

  claim @pieces == old @pieces + [piece] and @outline == old @outline and @kerf == old @kerf

  source = @offcuts.remove(offcut)
  @offcuts.append(leftovers(source, piece.area, piece.first, @kerf))
  @pieces.push(piece)
}

// What's left once `piece` is sawn out is inside the source, and clear of the saw.
spec fn is_left_over(rests: [Rect], source: Rect, piece: Rect, kerf: Int) -> Bool {
  (every rest in rests { source.contains(rest) and are_apart(rest, piece, kerf) })
    and every i, a in rests {
      every j, b in rests { i == j or are_apart(a, b, kerf) }
    }
}

fn leftovers(source: Rect, piece: Rect, first: Way, kerf: Kerf) -> List<Rect> {
  require source.contains(piece)

  claim is_left_over(result, source, piece, kerf)

  if first is :across { return saw_across_first(source, piece, kerf) }
  saw_across_first(source.transposed(), piece.transposed(), kerf).map(rest => rest.transposed())
}

fn largest_area(rects: [Rect]) -> Int { rects.map(rect => rect.area()).max() else 0 }

fn saw_across_first(source: Rect, piece: Rect, kerf: Kerf) -> List<Rect> {
  require source.contains(piece)

  claim is_left_over(result, source, piece, kerf)

  var rests = List<Rect>()
  if source.top < piece.top - kerf { rests.push(Rect { ..source, bottom: piece.top - kerf }) }
  if piece.bottom + kerf < source.bottom { rests.push(Rect { ..source, top: piece.bottom + kerf }) }
  if source.left < piece.left - kerf {
    rests.push(Rect { ..piece, left: source.left, right: piece.left - kerf })
  }

  if piece.right + kerf < source.right {
    rests.push(Rect { ..piece, left: piece.right + kerf, right: source.right })
  }

  rests
}

test "the saw takes its width from the offcuts, and keeps the largest whole" {
  var stock = Stock(Tile { length: 600, width: 300 }, 3)
  (part, area) = (stock.outline, Rect(0, 0, 100, 100))
  stock.saw(0, Placement { cut: 0, turns: 0, area, part, first: stock.first_way(part, area) })
  expect stock.offcuts == [Rect(103, 0, 497, 300), Rect(0, 103, 100, 197)]
}

test "shaving less than the saw's width leaves nothing" {
  var stock = Stock(Tile { length: 600, width: 300 }, 3)
  (part, area) = (stock.outline, Rect(0, 0, 598, 300))
  stock.saw(0, Placement { cut: 0, turns: 0, area, part, first: stock.first_way(part, area) })
  expect stock.offcuts.is_empty()
}
