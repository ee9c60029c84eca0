// Draws one tile on the saw. What's neither a piece nor an offcut is waste.
import extra/tui { Frame }
import ./cutting
import ./geometry { Rect }
import ./grid { Grid, Spot }
import ./job { Job }
import ./palette { highlight_style, whole_style }
import ./places { Block, Place }
import ./region { Region }
import ./stock { Stock }
import ./viewport { Viewport }

pub fn draw(job: Job, stock: Stock, columns: Size, rows: Size) -> Frame {
  view = Viewport.fitting(stock.outline, columns, rows)
  var grid = Grid(view)
  grid.paint(view.inside(stock.outline), spot => spot = Spot { style: whole_style })
  for offcut in stock.offcuts { grid.paint(view.inside(offcut), spot => spot.fill = '·') }
  for piece in stock.pieces {
    draw_piece(edit grid, cutting.parts_on_saw(job.layout.cuts[piece.cut], piece), piece.area)
  }

  outline = Region().plus(stock.outline)
  grid.draw_outline(outline, outline.rim())
  for piece in stock.pieces { grid.label(piece.area, "{piece.cut + 1}", highlight_style) }

  grid.frame()
}

// It takes both of these. `filled_by` misses a leg that's thinner than a character, which would
// leave the piece in two. `joined_up` keeps between the lines along each part's sides, so it can
// miss a character that's wholly on the piece, which would then look like waste.
fn draw_piece(edit grid: Grid, parts: [Rect], bounds: Rect) {
  view = grid.view
  on_piece = Spot { fill: '░', style: highlight_style }
  for block in joined_up(view, parts) { grid.paint(block, spot => spot = on_piece) }
  for place in filled_by(view, parts, bounds) { grid.paint_at(place, spot => spot = on_piece) }
}

// Returns the characters inside each part, and those that join two parts across their seam.
fn joined_up(view: Viewport, parts: [Rect]) -> List<Block> {
  var blocks = parts.map(part => view.inside(part))
  for a in parts {
    for b in parts {
      if a == b { continue }
      if a.moved(0, 1).intersection(b) is some(seam) {
        (top, bottom) = (view.inside(a).bottom - 1, view.inside(b).top + 1)
        blocks.push(Block { ..view.inside(seam), top, bottom })
      } else if a.moved(1, 0).intersection(b) is some(seam) {
        (left, right) = (view.inside(a).right - 1, view.inside(b).left + 1)
        blocks.push(Block { ..view.inside(seam), left, right })
      }
    }
  }

  blocks
}

// Returns each character that lies wholly on the parts, which are all within `bounds`.
fn filled_by(view: Viewport, parts: [Rect], bounds: Rect) -> List<Place> {
  view.places_in(view.inside(bounds).grown(1, 1)).filter(place => {
    character = view.rect_of(place)
    parts.sum(part => part.intersection(character)?.area() else 0) == character.area()
  })
}
