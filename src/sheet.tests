import ./geometry { Rect }
import ./pattern { Pattern, Tile }
import ./plan { Plan }
import ./reading { first_tiles, listed_cuts, numbers_after }
import ./room { Shape }
import ./samples {
  SmallPattern, SmallPlan, SmallShape, gapless, high, low, shape, small_room, squares, straight,
  tile_at,
}
import ./slow_floor { tiled_points }
import ./slow_slivers { slow_verdict }

test "a room that's worked out by hand" {
  // Two columns of whole tiles leave 94 mm, and two rows leave 24. A post takes the first corner.
  shapes = [shape(:room, 0, 0, 700, 630), shape(:wall, 0, 0, 80, 70), shape(:tub, 0, 500, 303, 130)]
  text = sheet(Job(Plan { ..gapless, shapes, pattern: squares }))
  expect text.contains("Floor    435,400 mm²")
  expect text.contains("2 showing (█) and 1 hidden (▒)")
  expect text.cut_text("STARTING LINES\n").1 == """
    They cross at 303, 303. Measure to each along the other.
    ║  303 from the left wall, 397 from the right wall
    ═  303 from the top wall, 327 from the bottom wall
    The first tile touches both, to the right of ║ and below ═.
    The pattern starts again from the last tile in this table.

    Tile                Size       Its top left, from the crossing
    first               300 × 300  0, 0
    next in its course  300 × 300  303, 0
    in the next course  300 × 300  0, 303

    CHALK MARKS
    Snap each line between its two marks.
    ║  303 from the left wall, 100 from the top wall
    ║  303 from the left wall, 100 from the bottom wall
    ═  303 from the top wall, 100 from the left wall
    ═  303 from the top wall, 100 from the right wall

    CUT LIST
    A notch is measured from the top left of its piece, as that's laid.

    No.       Size   Laid at  Tile  Notes
      1  300 × 300      0, 0     3  remove 80 × 70 at 0, 0
      2   94 × 300    606, 0     1
      3   94 × 300  606, 303     1
      4   300 × 24    0, 606     2  sliver, hidden
      5   300 × 24  303, 606     2  SLIVER
      6    94 × 24  606, 606     4  SLIVER

    OFFCUTS
    These tiles give several pieces, which saves 2 tiles.
    Lay each with its length across, and saw its pieces in this order.
    For each piece, first saw right through the way shown, and then trim it.

    Tile  Cut      Size  Sawn at  Saw first  Turned clockwise
       1    2  94 × 300     0, 0  down
            3  94 × 300   206, 0  down       180° from how it's laid
       2    4  300 × 24     0, 0  across
            5  300 × 24   0, 276  across     180° from how it's laid

    TO BUY
    Whole tiles   3
    Tiles to cut  4
    Spares, 10%   1
    Total         8

    Buy 1 box of 8.

    """
}

test "a plan with no floor still has a sheet" {
  text = sheet(Job(Plan { ..gapless, shapes: [] }))
  expect text.contains("nothing to cut") and text.ends_with("Buy 0 boxes of 8.\n")
}

test "the sizes in the cut list, less their notches, add up to the floor" (
  extras: List<SmallShape>,
  small: SmallPattern,
) {
  job = Job(Plan { ..gapless, shapes: small_room(extras), pattern: small.pattern() })
  var area = job.layout.whole_tiles * job.plan.pattern.tile.length * job.plan.pattern.tile.width
  for cut in listed_cuts(sheet(job)) {
    area += cut.laid.area() - cut.notches.sum(notch => notch.area())
  }

  expect area + job.layout.grout_area + job.site.gap_area() == job.site.floor.area()
}

test "pieces that are notched and laid as listed leave just the whole tiles to lay" (
  small: SmallPlan,
) {
  plan = small.plan()
  text = sheet(Job(plan))
  cuts = listed_cuts(text)
  tiled = tiled_points(plan)
  var bare = Map<Rect, Int>()
  for y in low..high {
    for x in low..high {
      point = Point { x, y }
      tile = tile_at(plan.pattern, point)
      pieces = cuts.count(cut => cut.has(point))
      if tiled.has(point) and tile.has(point) {
        expect pieces <= 1
        if pieces == 0 { bare.increment(tile) }
      } else {
        expect pieces == 0
      }
    }
  }

  expect bare.all((tile, area) => area == tile.area())
  expect numbers_after(text, "Whole tiles") == [bare.size]
  for cut in cuts {
    expect tile_at(plan.pattern, cut.laid.corner()).contains(cut.laid)
    expect cut.notches.all(notch => cut.laid.contains(notch))
  }
}

test "the cuts are numbered in reading order, and each sliver is named" (small: SmallPlan) {
  job = Job(small.plan())
  text = sheet(job)
  cuts = listed_cuts(text)
  expect cuts.map(cut => cut.laid) == job.layout.cuts.map(cut => cut.bounds)
  expect cuts.map(cut => (cut.laid.top, cut.laid.left)).is_sorted()
  for index, cut in cuts {
    expect cut.number == index + 1
    expect cut.remark
      == match slow_verdict(job.layout.cuts[index], job.plan.shapes, small.min_width) {
        :sound => ""
        :hidden_sliver => "sliver, hidden"
        :sliver => "SLIVER"
      }
  }

  expect numbers_after(text, "Slivers") == [
    cuts.count(cut => cut.remark == "SLIVER"),
    cuts.count(cut => cut.remark == "sliver, hidden"),
    small.min_width,
  ]
}

test "notches are measured from their piece, and not from its tile or the plan" {
  // A standing tile loses 40 at its left and 70 at its top. A post and a corner then notch it.
  shapes = [
    shape(:room, 140, 270, 260, 530),
    shape(:wall, 170, 390, 20, 10),
    shape(:wall, 330, 720, 70, 80),
  ]
  pattern = Pattern { ..Plan.sample().pattern, is_turned: true, start_x: 100, start_y: 200 }
  expect cut_list(Job(Plan { ..gapless, shapes, pattern })).lines()[3..] == [
    "No.       Size   Laid at  Tile  Notes",
    "  1  260 × 530  140, 270     1  SLIVER",
    "                                remove 20 × 10 at 30, 120",
    "                                remove 70 × 80 at 190, 450",
  ]
}

test "a notch is listed in parts if there's no gap, and whole if there is" {
  shapes = [
    shape(:room, 0, 0, 300, 300),
    shape(:wall, 200, 0, 100, 100),
    shape(:wall, 200, 100, 100, 100),
  ]
  (wall_gap, notches) =
    each((0, "100 × 100 at 200, 0; 100 × 100 at 200, 100"), (6, "100 × 200 at 188, 0"))
  text = sheet(Job(Plan { ..gapless, shapes, pattern: straight(600, 600, 0, 0), wall_gap }))
  expect listed_cuts(text).size == 1
  expect text.lines().filter_map(line => line.cut_text("remove ").1).join("; ") == notches
}

test "the boxes to buy hold the sheet's tiles and the spares, and one fewer wouldn't" (
  small: SmallPlan,
) {
  text = sheet(Job(small.plan()))
  used = numbers_after(text, "Whole tiles")[0] + numbers_after(text, "Tiles to cut")[0]
  var spares = 0, boxes = 0
  while spares * 100 < used * small.spares_percent { spares += 1 }
  while boxes * small.tiles_per_box < used + spares { boxes += 1 }
  expect numbers_after(text, "Spares, {small.spares_percent}%") == [spares]
  expect numbers_after(text, "Total") == [used + spares]
  expect numbers_after(text, "Buy") == [boxes, small.tiles_per_box]
}

test "a room that's narrower than its tiles starts from a cut piece" {
  shapes = [shape(:room, 0, 0, 900, 1400)]
  job = Job(Plan { ..gapless, shapes, pattern: straight(1200, 600, -150, -200) })
  expect starting_lines(job) == """
    STARTING LINES
    They cross at 0, 403. Measure to each along the other.
    ║  0 from the left wall, 900 from the right wall
    ═  403 from the top wall, 997 from the bottom wall
    Cut 2 touches both, to the right of ║ and below ═.
    The pattern starts again from the last tile in this table.

    Tile                Size        Its top left, from the crossing
    first               1200 × 600  -150, 0
    next in its course  1200 × 600  1053, 0
    in the next course  1200 × 600  -150, 603

    """
  expect floor_plan(job).contains("╬═══")
}

test "a room inside one tile starts from its own corner" {
  shapes = [shape(:room, 0, 0, 400, 400)]
  plan = Plan { ..gapless, shapes, pattern: straight(600, 600, -100, -100) }
  expect starting_lines(Job(plan)).lines()[1..5] == [
    "They cross at 0, 0. Measure to each along the other.",
    "║  0 from the left wall, 400 from the right wall",
    "═  0 from the top wall, 400 from the bottom wall",
    "Cut 1 touches both, to the right of ║ and below ═.",
  ]
  expect first_tiles(sheet(Job(plan)))[0] == ("first", Rect(-100, -100, 600, 600))
}

test "there are no starting lines with no floor, or with only grout on it" {
  floors: List<List<Shape>> = [[], [shape(:room, 300, 0, 3, 400)]]
  job = Job(Plan { ..gapless, shapes: each(floors), pattern: squares })
  expect starting_lines(job) == "STARTING LINES\nNone, as no tile is laid.\n"
}
