import ./geometry { Point, Side }
import ./glyphs { character_at, glyphs_of }
import ./pattern { Tile }
import ./plan { Plan }
import ./samples
import ./stock { Placement }

test "a character that's wholly on a sawn piece shows it, or a number or the outline" (
  small: samples.SmallPlan,
  columns: samples.Small,
  rows: samples.Small,
) {
  job = Job(small.plan())
  for stock in job.stocks {
    view = Viewport.fitting(stock.outline, columns + 3, rows + 3)
    glyphs = glyphs_of(draw(job, stock, view.columns, view.rows))
    for piece in stock.pieces {
      var areas = Map<Place, Int>()
      for part in cutting.parts_on_saw(job.layout.cuts[piece.cut], piece) {
        for y in part.top..part.bottom {
          for x in part.left..part.right { areas.increment(character_at(view, Point { x, y })) }
        }
      }

      for at, area in areas {
        if area == 2 * view.scale * view.scale {
          expect glyphs.get(at) is some('░' | '0'..='9' | '━' | '┃' | '┏' | '┓' | '┗' | '┛')
        }
      }
    }
  }
}

test "a sawn piece is drawn in one piece, however thin its parts are" (
  small: samples.SmallPlan,
  columns: samples.Small,
  rows: samples.Small,
) {
  job = Job(small.plan())
  for index, cut in job.layout.cuts {
    // It's sawn from the middle of a larger tile, so that the outline hides none of it.
    margin = max(cut.bounds.width(), cut.bounds.height()) + 10
    var stock = Stock(Tile { length: 3 * margin, width: 3 * margin }, 0)
    area = Rect(margin, margin, cut.bounds.width(), cut.bounds.height())
    stock.saw(0, Placement { cut: index, turns: 0, area, part: stock.outline, first: :across })

    var glyphs = glyphs_of(draw(job, stock, columns + 24, rows + 12))
    glyphs.retain((_, glyph) => glyph == '░' or glyph.is_digit())
    var reached = glyphs.keys().filter(at => glyphs.get(at) == '░')
    reached.truncate(1)
    while reached.pop() is some(at) {
      if glyphs.swap_remove(at) is not none {
        reached.append(Side.all.map(side => at.toward(side, 1)))
      }
    }

    expect glyphs.all((_, glyph) => glyph != '░')
  }
}

test "a sawn tile can be drawn with no room at all" {
  job = Job(Plan.sample())
  expect draw(job, job.stocks[0], 0, 0).text().is_empty()
}
