// Decides which tile each piece is cut from, using an offcut wherever one will do.
import ./geometry { Rect }
import ./layout { Cut }
import ./pattern { Tile }
import ./stock { Kerf, Placement, QuarterTurns, Stock }

// With `keeps_edges`, a piece has a factory edge wherever a whole tile in its place would, so that
// sawn edges only face walls and gaps.
pub data Saw { kerf: Kerf, keeps_edges: Bool }

// Returns where a part of a cut lies in its own tile, once that's turned clockwise and has its top
// left corner at (0, 0).
fn in_own_tile(cut: Cut, part: Rect, turns: QuarterTurns) -> Rect {
  left = part.left - cut.tile.left
  top = part.top - cut.tile.top
  right = cut.tile.right - part.right
  bottom = cut.tile.bottom - part.bottom
  match turns {
    0 => Rect(left, top, part.width(), part.height())
    1 => Rect(bottom, left, part.height(), part.width())
    2 => Rect(right, bottom, part.width(), part.height())
    3 => Rect(top, right, part.height(), part.width())
  }
}

// The grain runs along a tile, so a piece can only be turned in ways that lay its tile lengthwise.
fn allowed_turns(cut: Cut) -> List<QuarterTurns> {
  if cut.tile.width() == cut.tile.height() { return [0, 1, 2, 3] }
  if cut.tile.width() > cut.tile.height() { [0, 2] } else { [1, 3] }
}

spec fn has_size_of(piece: Placement, cut: Cut) -> Bool {
  if piece.turns % 2 == 0 {
    piece.area.width() == cut.bounds.width() and piece.area.height() == cut.bounds.height()
  } else {
    piece.area.width() == cut.bounds.height() and piece.area.height() == cut.bounds.width()
  }
}

// Sides are numbered clockwise from the left one, so a quarter turn adds one.
spec fn has_factory_edge(part: Rect, tile: Rect, side: Int) -> Bool {
  match side % 4 {
    0 => part.left == tile.left
    1 => part.top == tile.top
    2 => part.right == tile.right
    else => part.bottom == tile.bottom
  }
}

spec fn has_grain_of(piece: Placement, cut: Cut) -> Bool {
  along = if piece.turns % 2 == 0 { cut.tile.width() } else { cut.tile.height() }
  along == max(cut.tile.width(), cut.tile.height())
}

spec fn has_edges_of(piece: Placement, cut: Cut, outline: Rect) -> Bool {
  every side in 0..4 {
    if has_factory_edge(cut.bounds, cut.tile, side) {
      has_factory_edge(piece.area, outline, side + piece.turns)
    }
  }
}

spec fn gives(piece: Placement, cut: Cut, outline: Rect, keeps_edges: Bool) -> Bool {
  has_size_of(piece, cut)
    and has_grain_of(piece, cut)
    and (not keeps_edges or has_edges_of(piece, cut, outline))
}

spec fn is_cut_from(cut: Cut, length: Int, width: Int) -> Bool {
  max(cut.tile.width(), cut.tile.height()) == length
    and min(cut.tile.width(), cut.tile.height()) == width
}

// Returns a corner of the offcut that can give a piece like `wanted`, which is in its own tile.
fn fit(wanted: Rect, offcut: Rect, outline: Rect, keeps_edges: Bool) -> Rect? {
  claim if result is some(area) {
    offcut.contains(area) and area.width() == wanted.width() and area.height() == wanted.height()
  }

  if wanted.width() > offcut.width() or wanted.height() > offcut.height() { return none }
  if not keeps_edges {
    return Rect(offcut.left, offcut.top, wanted.width(), wanted.height())
  }

  is_on_edge_across = wanted.left == outline.left or wanted.right == outline.right
  is_on_edge_down = wanted.top == outline.top or wanted.bottom == outline.bottom
  area = Rect(
    if is_on_edge_across { wanted.left } else { offcut.left },
    if is_on_edge_down { wanted.top } else { offcut.top },
    wanted.width(),
    wanted.height(),
  )
  if offcut.contains(area) { area } else { none }
}

data Source { tile: Size, offcut: Size, piece: Placement }

// Returns the smallest offcut that can give this cut, so that larger ones are saved.
fn best_source(stocks: [Stock], index: Size, cut: Cut, keeps_edges: Bool) -> Source? {
  proved require every stock in stocks {
    is_cut_from(cut, stock.outline.width(), stock.outline.height())
  }

  claim if result is some(source) {
    source.piece.cut == index
      and source.tile < stocks.size
      and gives(source.piece, cut, stocks[source.tile].outline, keeps_edges)
  }

  var best: Source? = none, best_area = Int.max_value()
  for turns in allowed_turns(cut) {
    wanted = in_own_tile(cut, cut.bounds, turns)
    for tile, stock in stocks {
      for offcut, rect in stock.offcuts {
        if rect.area() < best_area and fit(wanted, rect, stock.outline, keeps_edges) is some(area) {
          first = stock.first_way(rect, area)
          piece = Placement { cut: index, turns, area, part: rect, first }
          best = Source { tile, offcut, piece }
          best_area = rect.area()
        }
      }
    }
  }

  best
}

pub spec fn times_sawn(stocks: [Stock], cut: Int) -> Int {
  stocks.sum(stock => stock.pieces.count(piece => piece.cut == cut))
}

// It's the tiler's tile and saw, it isn't wasted, and each piece gives the cut that it's for.
pub spec fn is_as_ordered(stock: Stock, cuts: [Cut], tile: Tile, saw: Saw) -> Bool {
  stock.outline.width() == tile.length
    and stock.outline.height() == tile.width
    and stock.kerf == saw.kerf
    and not stock.pieces.is_empty()
    and every piece in stock.pieces {
      piece.cut < cuts.size and gives(piece, cuts[piece.cut], stock.outline, saw.keeps_edges)
    }
}

// Returns the tiles to saw, starting with those that give the most pieces. The largest pieces are
// placed first, as their offcuts can give the small ones.
pub fn plan_cutting(cuts: [Cut], tile: Tile, saw: Saw) -> List<Stock> {
  proved require every cut in cuts { is_cut_from(cut, tile.length, tile.width) }

  claim every cut in 0..cuts.size { times_sawn(result, cut) == 1 }
  claim every stock in result { is_as_ordered(stock, cuts, tile, saw) }

  order = List.filled_by(cuts.size, index => index).sorted_by(index => -cuts[index].bounds.area())
  var stocks = List<Stock>()
  for at, index in order {
    invariant every cut: Int {
      times_sawn(stocks, cut) == order[..at].count(each => each == cut)
    }

    invariant every stock in stocks { is_as_ordered(stock, cuts, tile, saw) }

    if best_source(stocks, index, cuts[index], saw.keeps_edges) is some(source) {
      stocks[source.tile].saw(source.offcut, source.piece)
    } else {
      var fresh = Stock(tile, saw.kerf)
      source = best_source([fresh], index, cuts[index], saw.keeps_edges)
        else panic("a piece always fits in a whole tile")
      fresh.saw(source.offcut, source.piece)
      stocks.push(fresh)
    }
  }

  stocks.sorted_by(stock => -stock.pieces.size)
}

// Returns the shape of a cut, with its notches, where it lies on the tile that it's sawn from.
pub fn parts_on_saw(cut: Cut, piece: Placement) -> List<Rect> {
  bounds = in_own_tile(cut, cut.bounds, piece.turns)
  cut.parts().map(part => {
    in_own_tile(cut, part, piece.turns)
      .moved(piece.area.left - bounds.left, piece.area.top - bounds.top)
  })
}
