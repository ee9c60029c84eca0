import ./layout { Layout }
import ./room { Site }
import ./samples { SmallPattern, SmallShape, shape, small_room, squares }

// To the left, right, top and bottom.
fn lengths(site: Site, crossing: Point) -> List<Int> {
  Side.all.map(side => measure(site, crossing, side).length)
}

test "the lines are measured to the nearest walls, and not past a partition" {
  site = Site([shape(:room, 0, 0, 2000, 1300), shape(:wall, 200, 0, 100, 1000)])
  lines = starting_lines(site.floor, squares) else panic("there are whole tiles")
  expect lengths(site, lines.crossing) == [609, 1091, 606, 694]
}

test "a crossing on a wall's face is 0 from it, unless its square is in the doorway" {
  site = Site([
    shape(:room, 0, 0, 300, 100),
    shape(:wall, 100, 0, 10, 100),
    shape(:doorway, 100, 20, 10, 60),
  ])
  expect lengths(site, Point { x: 110, y: 20 }) == [0, 190, 20, 80]
  expect lengths(site, Point { x: 100, y: 20 }) == [100, 200, 0, 60]
}

test "a tape that has left one doorway stops at the next" {
  site = Site([
    shape(:room, 0, 0, 300, 100),
    shape(:doorway, -10, 20, 10, 60),
    shape(:doorway, 300, 20, 10, 60),
  ])
  crossing = Point { x: -4, y: 50 }
  expect measure(site, crossing, :left) == Distance { length: 6, landmark: :doorway_edge }
  expect measure(site, crossing, :right) == Distance { length: 304, landmark: :wall }
}

expect starting_lines(Site([shape(:room, 10, 10, 100, 100)]).floor, squares) is none

// Counts the millimeters of floor in one direction, including the one that it starts on.
fn tape(floor: Region, from: Point, dx: Int, dy: Int) -> Int {
  var length = 0
  while floor.has(Point { x: from.x + length * dx, y: from.y + length * dy }) { length += 1 }
  length
}

test "the lines cross at the corner of a tile, and run as far as the floor does" (
  extras: List<SmallShape>,
  small: SmallPattern,
) {
  site = Site(small_room(extras))
  pattern = small.pattern()
  whole_tiles = Layout(site, pattern).whole_tiles
  lines = starting_lines(site.floor, pattern) else {
    expect whole_tiles == 0
    return
  }

  tile = pattern.tile_in(pattern.slot_at(lines.crossing))
  expect tile.corner() == lines.crossing and site.floor.covers(tile) == (whole_tiles > 0)
  expect tape(site.floor, lines.crossing, -1, 0) == lines.crossing.x - lines.across.left + 1
  expect tape(site.floor, lines.crossing, 1, 0) == lines.across.right - lines.crossing.x
  expect tape(site.floor, lines.crossing, 0, -1) == lines.crossing.y - lines.down.top + 1
  expect tape(site.floor, lines.crossing, 0, 1) == lines.down.bottom - lines.crossing.y
}
