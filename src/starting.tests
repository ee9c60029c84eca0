import ./layout { Layout }
import ./room { Site }
import ./samples { SmallPattern, SmallShape, shape, small_room, squares }

test "the lines are measured to the nearest walls, and not past a partition" {
  site = Site([shape(:room, 0, 0, 2000, 1300), shape(:wall, 200, 0, 100, 1000)])
  lines = starting_lines(site.floor, squares) else panic("there are whole tiles")
  expect (lines.from_left_wall(), lines.from_right_wall()) == (609, 1091)
  expect (lines.from_top_wall(), lines.from_bottom_wall()) == (606, 694)
}

expect starting_lines(Site([shape(:room, 10, 10, 100, 100)]).floor, squares) is none

// Counts the millimeters of floor in one direction, including the one that it starts on.
fn tape(floor: Region, from: Point, dx: Int, dy: Int) -> Int {
  var length = 0
  while floor.has(Point { x: from.x + length * dx, y: from.y + length * dy }) { length += 1 }
  length
}

test "a tape from each wall ends at the corner of a tile" (
  extras: List<SmallShape>,
  small: SmallPattern,
) {
  site = Site(small_room(extras))
  pattern = small.pattern()
  whole_tiles = Layout(site, pattern).whole_tiles
  lines = starting_lines(site.floor, pattern) else {
    expect whole_tiles == 0
    return
  }

  tile = pattern.tile_in(pattern.slot_at(lines.crossing))
  expect tile.corner() == lines.crossing and site.floor.covers(tile) == (whole_tiles > 0)
  expect tape(site.floor, lines.crossing, -1, 0) == lines.from_left_wall() + 1
  expect tape(site.floor, lines.crossing, 1, 0) == lines.from_right_wall()
  expect tape(site.floor, lines.crossing, 0, -1) == lines.from_top_wall() + 1
  expect tape(site.floor, lines.crossing, 0, 1) == lines.from_bottom_wall()
}
