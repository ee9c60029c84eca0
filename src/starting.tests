import ./layout { Layout }
import ./room { Site }
import ./samples { SlabPlan, enlarged, shape, squares }
import ./slow_floor { is_drawn_as_floor }

fn lines_for(site: Site, pattern: Pattern) -> StartingLines? {
  starting_lines(site, pattern, Layout(site, pattern).cuts)
}

// To the left, right, top and bottom.
fn lengths(site: Site, crossing: Point) -> List<Int> {
  Side.all.map(side => measure(site, crossing, side).length)
}

test "the lines are measured to the nearest walls, and not past a partition" {
  site = Site([shape(:room, 0, 0, 2000, 1300), shape(:wall, 200, 0, 100, 1000)])
  lines = lines_for(site, squares) else panic("there are whole tiles")
  expect lengths(site, lines.crossing) == [609, 1091, 606, 694]
}

test "a crossing on a wall's face is 0 from it, unless its square is in the doorway" {
  site = Site([
    shape(:room, 0, 0, 300, 100),
    shape(:wall, 100, 0, 10, 100),
    shape(:doorway, 100, 20, 10, 60),
  ])
  expect lengths(site, Point { x: 110, y: 20 }) == [0, 190, 20, 80]
  expect lengths(site, Point { x: 100, y: 20 }) == [100, 200, 0, 60]
}

test "a tape that has left one doorway stops at the next" {
  site = Site([
    shape(:room, 0, 0, 300, 100),
    shape(:doorway, -10, 20, 10, 60),
    shape(:doorway, 300, 20, 10, 60),
  ])
  crossing = Point { x: -4, y: 50 }
  expect measure(site, crossing, :left) == Distance { length: 6, landmark: :doorway_edge }
  expect measure(site, crossing, :right) == Distance { length: 304, landmark: :wall }
}

test "a notched piece's corner is the left end of its top row" {
  site = Site([shape(:room, 10, 10, 100, 100), shape(:wall, 10, 10, 30, 20)])
  expect lines_for(site, squares)?.crossing == Point { x: 40, y: 10 }
}

test "of two pieces that are as near to the middle, the lower number is chosen" {
  // The middle is at 60, 253, and the two corners are at 10, 203 and 10, 303.
  site = Site([shape(:room, 10, 203, 100, 101)])
  expect lines_for(site, squares) is some(StartingLines { cut: some(0), .. })
}

test "a mark is 100 in from its end, unless the crossing is nearer" {
  site = Site([shape(:room, 0, 0, 1000, 1000)])
  (near, inset) = each((1, 1), (99, 99), (100, 100), (101, 100), (999, 100))
  crossing = Point { x: near, y: 1000 - near }
  expect chalk_mark(site, crossing, :left).point == Point { ..crossing, x: inset }
  expect chalk_mark(site, crossing, :bottom).point == Point { ..crossing, y: 1000 - inset }
}

test "a mark is measured from the wall that's beside it" {
  site = Site([shape(:room, 0, 0, 2000, 1300), shape(:wall, 0, 0, 500, 400)])
  expect chalk_mark(site, Point { x: 909, y: 606 }, :top) == ChalkMark {
    point: Point { x: 909, y: 100 },
    from_side: Distance { length: 409, landmark: :wall },
    from_end: Distance { length: 100, landmark: :wall },
  }
}

// Counts the millimeters of floor in one direction, including the one that it starts on.
fn tape(floor: Region, from: Point, dx: Int, dy: Int) -> Int {
  var length = 0
  while floor.has(Point { x: from.x + length * dx, y: from.y + length * dy }) { length += 1 }
  length
}

test "the lines cross at the corner of a tile or a piece, and run as far as the floor does" (
  slabs: SlabPlan,
) {
  for plan in [slabs.small.plan(), slabs.plan()] {
    check_lines(Site(plan.shapes, plan.wall_gap), plan.pattern)
  }
}

fn check_lines(site: Site, pattern: Pattern) {
  layout = Layout(site, pattern)
  found = starting_lines(site, pattern, layout.cuts)
  expect (found is none) == (layout.tile_area == 0)

  lines = found else return
  tile = pattern.tile_in(pattern.slot_at(lines.crossing))
  expect (tile.corner() == lines.crossing) == (lines.cut is none)
  expect site.tiled.covers(tile) == (layout.whole_tiles > 0)
  expect tape(site.floor, lines.crossing, -1, 0) == lines.crossing.x - lines.across.left + 1
  expect tape(site.floor, lines.crossing, 1, 0) == lines.across.right - lines.crossing.x
  expect tape(site.floor, lines.crossing, 0, -1) == lines.crossing.y - lines.down.top + 1
  expect tape(site.floor, lines.crossing, 0, 1) == lines.down.bottom - lines.crossing.y
}

test "each mark is on the line that's drawn, and on the floor" (slabs: SlabPlan) {
  for small in [slabs.small.plan(), slabs.plan()] {
    // A small room is too small for a mark to leave the crossing.
    for plan in [small, enlarged(small, 10)] {
      site = Site(plan.shapes, plan.wall_gap)
      lines = lines_for(site, plan.pattern) else continue
      for end in Side.all {
        point = chalk_mark(site, lines.crossing, end).point
        line = if end is :top | :bottom { lines.down } else { lines.across }
        expect line.has(point) and is_drawn_as_floor(plan.shapes, point.x, point.y)
      }
    }
  }
}
