import ./geometry { Side }
import ./room { Shape }
import ./samples { SmallPlan, high, low, shape, squares }
import ./slow_floor { tiled_points }

fn lay(shapes: [Shape]) -> Layout { Layout(Site(shapes), squares) }

test "a room that fits the tiles has no cuts, even if it ends in a joint" {
  for width in 603..=606 {
    layout = lay([shape(:room, 0, 0, width, 300)])
    expect layout.whole_tiles == 2 and layout.cuts.is_empty()
    expect layout.grout_area == (width - 600) * 300
  }
}

test "one more millimeter needs a cut" {
  expect lay([shape(:room, 0, 0, 607, 300)]).cuts.map(cut => cut.bounds) == [Rect(606, 0, 1, 300)]
}

test "a corner notches a tile, a post pierces it and a partition splits it" {
  tile = shape(:room, 0, 0, 300, 300)
  areas = [
    shape(:wall, 200, 200, 100, 100),
    shape(:wall, 9, 9, 10, 10),
    shape(:wall, 50, 0, 50, 300),
  ].map(wall => lay([tile, wall]).cuts.map(cut => cut.shape.area()))
  expect areas == [[80_000], [89_900], [15_000, 60_000]]
}

test "parts that only meet at a corner are two pieces" {
  expect lay([shape(:room, 0, 0, 100, 100), shape(:alcove, 100, 100, 100, 100)]).cuts.size == 2
}

expect lay([]).whole_tiles == 0

test "each millimeter of floor but the gaps has a whole tile, one piece or grout" (
  small: SmallPlan,
) {
  plan = small.plan()
  pattern = plan.pattern
  layout = Layout(Site(plan.shapes, plan.wall_gap), pattern)
  tiled = tiled_points(plan)
  var grout = 0, uncut = Map<Slot, Int>()
  for y in low..high {
    for x in low..high {
      point = Point { x, y }
      slot = pattern.slot_at(point)
      pieces = layout.cuts.count(cut => cut.shape.has(point))
      if not tiled.has(point) {
        expect pieces == 0
      } else if not pattern.tile_in(slot).has(point) {
        expect pieces == 0
        grout += 1
      } else {
        expect pieces <= 1
        if pieces == 0 { uncut.increment(slot) }
      }
    }
  }

  whole = pattern.tile.length * pattern.tile.width
  expect uncut.values().all(area => area == whole) and uncut.size == layout.whole_tiles
  expect layout.cuts.all(cut => cut.shape.area() < whole) and grout == layout.grout_area
}

// Counts the square millimeters that can be reached from a point, on one tile and with no gap.
fn reachable(tiled: Set<Point>, tile: Rect, from: Point) -> Int {
  var seen = Set<Point>(), waiting: List<Point> = [from]
  while waiting.pop() is some(point) {
    if tile.has(point) and tiled.has(point) and not seen.has(point) {
      seen.add(point)
      for side in Side.all { waiting.push(point.toward(side, 1)) }
    }
  }

  seen.size
}

test "each piece holds together, and only a wall or a gap splits a tile" (small: SmallPlan) {
  plan = small.plan()
  tiled = tiled_points(plan)
  for cut in Layout(Site(plan.shapes, plan.wall_gap), plan.pattern).cuts {
    expect reachable(tiled, cut.tile, cut.shape.parts[0].corner()) == cut.shape.area()
  }
}
