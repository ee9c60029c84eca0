import ./pattern { Style, Tile }
import ./samples { Small, SmallPattern, SmallShape, gapless, shape, small_room, squares }

fn moves_for(width: Int) -> List<(Merit, Int, Int, Int?)> {
  job = Job(Plan { ..gapless, shapes: [shape(:room, 0, 0, width, 300)], pattern: squares })
  suggestions(job).map(each => (each.merit, each.dx, each.dy, each.job.score.narrowest))
}

test "a sliver is widened just enough, or shared evenly between the two walls" {
  // Three tiles and their joints take 909 mm, which leaves 20.
  expect moves_for(929) == [(:smallest_move, -40, 0, 60), (:widest_cuts, -140, 0, 160)]
}

test "with no sliver to mend, a wider narrowest cut is still offered" {
  // That leaves 91 mm, which can be shared with a whole tile as 195 and 196.
  expect moves_for(1000) == [(:smallest_move, -1, 0, 92), (:widest_cuts, -104, 0, 195)]
}

test "even a slab is slid by no more than 300 mm" {
  // Sharing the last 20 mm evenly would take a slide of 590.
  pattern = Pattern { ..squares, tile: Tile { length: 1200, width: 300 } }
  job = Job(Plan { ..gapless, shapes: [shape(:room, 0, 0, 1223, 300)], pattern })
  expect suggestions(job).map(found => (found.dx, found.dy)) == [(-40, 0), (-300, 0)]
}

test "nothing is suggested for a floor with no cuts, or for no floor" {
  expect moves_for(906).is_empty()
  expect suggestions(Job(Plan { ..gapless, shapes: [] })).is_empty()
}

test "the sample bathroom can be rid of slivers in every pattern" {
  sample = Plan.sample()
  pattern = Pattern { ..sample.pattern, style: each(Style.all), is_turned: each(false, true) }
  job = Job(Plan { ..sample, pattern })
  found = suggestions(job)
  expect job.score.slivers > 0 and not found.is_empty()
  expect found.all(suggestion => suggestion.job.score.slivers == 0)
}

test "a short slide that mends a sliver is suggested" {
  shapes = [
    shape(:room, 0, 0, 2686, 2633),
    shape(:alcove, 2686, 258, 550, 982),
    shape(:doorway, 297, 2633, 760, 120),
    shape(:tub, 0, 0, 750, 1700),
  ]
  pattern = Pattern {
    ..squares,
    tile: Tile { length: 200, width: 100 },
    start_x: 153,
    start_y: 191,
  }

  job = Job(Plan { ..gapless, shapes, pattern, min_width: 33 })
  expect job.score.slivers == 4
  expect suggestions(job).first()?.job.score.slivers == 3
}

test "a suggestion only slides the pattern, by as much as it says" (
  extras: List<SmallShape>,
  small: SmallPattern,
  min_width: Small,
) {
  shapes = small_room(extras.first_items(2))
  plan = Plan { ..gapless, shapes, pattern: small.pattern(), min_width }
  for found in suggestions(Job(plan)) {
    expect found.job.plan.pattern == plan.pattern.slid(found.dx, found.dy)
    expect Plan { ..found.job.plan, pattern: plan.pattern } == plan
    expect 2 * max(found.dx.abs(), found.dy.abs()) <= plan.pattern.tile.length + plan.pattern.grout
  }
}

test "no nearby slide with one arrow key beats the suggestions" (small: samples.SmallPlan) {
  plan = small.plan()
  job = Job(plan)
  found = suggestions(job)
  half = (plan.pattern.tile.length + plan.pattern.grout) / 2
  for by in -half..=half {
    for (dx, dy) in [(by, 0), (0, by)] {
      pattern = plan.pattern.slid(dx, dy) else panic("a small plan is near the origin")
      slid = Job(Plan { ..plan, pattern })
      if badness(slid) >= badness(job) { continue }
      expect found.any(offer => badness(offer.job) <= badness(slid))

      nearest = found[0]
      expect (nearest.job.score.slivers, nearest.dx.pow(2) + nearest.dy.pow(2))
        <= (slid.score.slivers, by * by)
    }
  }
}

fn badness(job: Job) -> (Int, Int) { (job.score.slivers, -(job.score.narrowest else 9999)) }
