import ./layout { Layout }
import ./room { Site }
import ./samples { SmallPattern, SmallShape, factory_edges, shape, small_room, squares }

// Counts the tiles that it takes to floor alcoves of these widths, each at the start of a row.
fn tiles_for(widths: [Int], saw: Saw) -> Int {
  shapes = List.filled_by(widths.size, row => shape(:alcove, 0, row * 303, widths[row], 300))
  plan_cutting(Layout(Site(shapes), squares).cuts, squares.tile, saw).size
}

test "two pieces share a tile only if the saw fits between them" {
  saw = Saw { kerf: 3, keeps_edges: each(true, false) }
  expect tiles_for([197, 100], saw) == 1
  expect tiles_for([198, 100], saw) == 2
}

test "the middle of a tile is only used if sawn edges may meet the grout" {
  expect tiles_for([90, 90, 90], Saw { kerf: 3, keeps_edges: true }) == 2
  expect tiles_for([90, 90, 90], Saw { kerf: 3, keeps_edges: false }) == 1
}

test "each large piece is paired with the small one that fits it best" {
  expect tiles_for([50, 140, 240, 150], Saw { kerf: 3, keeps_edges: true }) == 2
}

test "pieces keep their grain and their factory edges" (
  extras: List<SmallShape>,
  small: SmallPattern,
  saw: Saw,
) {
  pattern = small.pattern()
  cuts = Layout(Site(small_room(extras)), pattern).cuts
  stocks = plan_cutting(cuts, pattern.tile, saw)
  expect stocks.sum(stock => stock.pieces.size) == cuts.size
  for stock in stocks {
    expect not stock.pieces.is_empty()
    for piece in stock.pieces {
      cut = cuts[piece.cut]
      along = if piece.turns % 2 == 0 { cut.tile.width() } else { cut.tile.height() }
      expect along == pattern.tile.length
      parts = parts_on_saw(cut, piece)
      expect parts.all(part => piece.area.contains(part))
      expect parts.sum(part => part.area()) == cut.shape.area()
      sawn = factory_edges(piece.area, stock.outline)
      for side, is_needed in factory_edges(cut.bounds, cut.tile) {
        if saw.keeps_edges and is_needed { expect sawn[(side + piece.turns) % 4] }
      }
    }
  }
}
