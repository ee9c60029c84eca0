// All that follows from a plan: the layout, its slivers, the sawing and the boxes.
import ./boxes { Order }
import ./cutting
import ./geometry { Point }
import ./layout { Layout }
import ./plan { Plan }
import ./room { Site }
import ./slivers { Score, Verdict }
import ./starting { StartingLines }
import ./stock { Stock }

pub type Job {
  pub readonly plan: Plan,
  pub readonly site: Site,
  pub readonly layout: Layout,
  pub readonly lines: StartingLines?,
  pub readonly verdicts: List<Verdict>,
  pub readonly score: Score,
  pub readonly stocks: List<Stock>,
  pub readonly order: Order,
}
  // It's the plan's own room and pattern.
  claim @site.is_as_drawn(@plan.shapes, @plan.wall_gap)
  claim @site == Site(@plan.shapes, @plan.wall_gap)
  claim @layout == Layout(@site, @plan.pattern)
  claim layout.are_cuts_for(@layout.cuts, @site.tiled, @plan.pattern)
  claim @lines == starting.starting_lines(@site, @plan.pattern, @layout.cuts)

  // No tile or grout comes nearer to a wall than the gap, or lies under a strip.
  claim every point: Point {
    every wall: Point {
      if @site.tiled.has(point) and not @site.floor.has(wall) {
        max((wall.x - point.x).abs(), (wall.y - point.y).abs()) > @plan.wall_gap
      }
    }
  }
  claim every shape in @plan.shapes {
    every point: Point {
      if shape.kind is :strip and shape.rect().has(point) { not @site.tiled.has(point) }
    }
  }
  claim every cut in @layout.cuts {
    every point: Point {
      if cut.shape.has(point) { @site.tiled.has(point) }
    }
  }

  // If any piece is laid, there are lines to start from.
  claim if not @layout.cuts.is_empty() { @lines is not none }
  // They never cross in a gap.
  claim if @lines is some(lines) { @site.tiled.has(lines.crossing) }

  // Each cut has a verdict, by the plan's fixtures and sliver width, and the score adds those up.
  claim @verdicts.size == @layout.cuts.size
  claim every index, cut in @layout.cuts {
    @verdicts[index].is_right_for(cut, @site.fixtures, @plan.min_width)
  }
  claim @score.slivers == @verdicts.count(verdict => verdict is :sliver)
  claim @score.hidden_slivers == @verdicts.count(verdict => verdict is :hidden_sliver)
  claim every width: Int {
    slivers.is_under(@score.narrowest, width)
      == any cut in @layout.cuts { slivers.looks_thin(cut, @site.fixtures, width) }
  }

  // Each cut is sawn once, at its size, from the plan's tile and with the plan's saw.
  claim every cut in 0..@layout.cuts.size { cutting.times_sawn(@stocks, cut) == 1 }
  claim every stock in @stocks {
    cutting.is_as_ordered(stock, @layout.cuts, @plan.pattern.tile, @plan.saw)
  }

  // The boxes hold every tile that's laid whole or sawn, and the spares on top.
  claim @order.boxes * @plan.tiles_per_box * 100
    >= (@layout.whole_tiles + @stocks.size) * (100 + @plan.spares_percent)
  // One box fewer wouldn't.
  claim (@order.boxes - 1) * @plan.tiles_per_box * 100
    < (@layout.whole_tiles + @stocks.size) * (100 + @plan.spares_percent)
  // The tiles and spares that are listed are the same ones.
  claim @order.tiles == @layout.whole_tiles + @stocks.size
  claim (@order.spares - 1) * 100 < @order.tiles * @plan.spares_percent <= @order.spares * 100

pub fn Job.new(take plan: Plan) -> Job {
  claim result.plan == old plan

  site = Site(plan.shapes, plan.wall_gap)
  layout = Layout(site, plan.pattern)
  verdicts = layout.cuts.map(cut => slivers.verdict_of(cut, site.fixtures, plan.min_width))
  score = slivers.score(layout.cuts, site.fixtures, plan.min_width)
  stocks = cutting.plan_cutting(layout.cuts, plan.pattern.tile, plan.saw)
  order = boxes.order_for(layout.whole_tiles + stocks.size, plan.spares_percent, plan.tiles_per_box)
  lines = starting.starting_lines(site, plan.pattern, layout.cuts)
  Job { plan, site, layout, lines, verdicts, score, stocks, order }
}

// How much edge foam it takes to fill the gap at the walls. The rim has a square millimeter for
// each millimeter of the floor's edges.
pub fn Job.foam_meters(self) -> Int { @site.rim.sum(segment => segment.area()).ceil_div(1000) }

// How many more tiles it would take to cut every piece from its own.
pub fn Job.tiles_saved(self) -> Int { @layout.cuts.size - @stocks.size }
