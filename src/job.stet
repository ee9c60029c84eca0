// All that follows from a plan: the layout, its slivers, the sawing and the boxes.
import ./boxes { Order }
import ./cutting
import ./layout { Layout }
import ./plan { Plan }
import ./room { Site }
import ./slivers { Score, Verdict }
import ./starting { StartingLines }
import ./stock { Stock }

// `verdicts` has one for each of the layout's cuts.
pub type Job {
  pub readonly plan: Plan,
  pub readonly site: Site,
  pub readonly layout: Layout,
  pub readonly lines: StartingLines?,
  pub readonly verdicts: List<Verdict>,
  pub readonly score: Score,
  pub readonly stocks: List<Stock>,
  pub readonly order: Order,
}
  // The boxes hold every tile that's laid whole or sawn, and the spares on top.
  claim @order.boxes * @plan.tiles_per_box * 100
    >= (@layout.whole_tiles + @stocks.size) * (100 + @plan.spares_percent)
  // One box fewer wouldn't.
  claim (@order.boxes - 1) * @plan.tiles_per_box * 100
    < (@layout.whole_tiles + @stocks.size) * (100 + @plan.spares_percent)

pub fn Job.new(take plan: Plan) -> Job {
  site = Site(plan.shapes)
  layout = Layout(site, plan.pattern)
  verdicts =
    layout.cuts.map(cut => slivers.judge(slivers.strips_of(cut), site.fixtures, plan.min_width))
  score = slivers.score(layout.cuts, site.fixtures, plan.min_width)
  stocks = cutting.plan_cutting(layout.cuts, plan.pattern.tile, plan.saw)
  order = boxes.order_for(layout.whole_tiles + stocks.size, plan.spares_percent, plan.tiles_per_box)
  lines = starting.starting_lines(site.floor, plan.pattern)
  Job { plan, site, layout, lines, verdicts, score, stocks, order }
}

// How many more tiles it would take to cut every piece from its own.
pub fn Job.tiles_saved(self) -> Int { @layout.cuts.size - @stocks.size }
