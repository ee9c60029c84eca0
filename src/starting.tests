import ./job { Job }
import ./layout { Layout }
import ./pattern { Style, Tile }
import ./plan { Plan }
import ./reading { ListedCut, first_tiles, listed_cuts, numbers_after }
import ./room { Site }
import ./samples { SlabPlan, gapless, high, low, shape, squares, tile_at }
import ./sheet { sheet }
import ./slow_floor { floor_points, tiled_points }

fn lines_for(site: Site, pattern: Pattern) -> StartingLines? {
  starting_lines(site, pattern, Layout(site, pattern).cuts)
}

test "a notched piece's corner is the left end of its top row" {
  site = Site([shape(:room, 10, 10, 100, 100), shape(:wall, 10, 10, 30, 20)])
  expect lines_for(site, squares)?.crossing == Point { x: 40, y: 10 }
}

test "of two pieces that are as near to the middle, the lower number is chosen" {
  // The middle is at 60, 253, and the two corners are at 10, 203 and 10, 303.
  site = Site([shape(:room, 10, 203, 100, 101)])
  expect lines_for(site, squares) is some(StartingLines { cut: some(0), .. })
}

// Counts the millimeters of floor in one direction, including the one that it starts on.
fn floor_ahead(floor: Region, from: Point, dx: Int, dy: Int) -> Int {
  var length = 0
  while floor.has(Point { x: from.x + length * dx, y: from.y + length * dy }) { length += 1 }
  length
}

test "the lines cross at the corner of a tile or a piece, and run as far as the floor does" (
  slabs: SlabPlan,
) {
  for plan in [slabs.small.plan(), slabs.plan()] {
    check_lines(Site(plan.shapes, plan.wall_gap), plan.pattern)
  }
}

fn check_lines(site: Site, pattern: Pattern) {
  layout = Layout(site, pattern)
  found = starting_lines(site, pattern, layout.cuts)
  expect (found is none) == (layout.tile_area == 0)

  lines = found else return
  tile = pattern.tile_in(pattern.slot_at(lines.crossing))
  expect (tile.corner() == lines.crossing) == (lines.cut is none)
  expect site.tiled.covers(tile) == (layout.whole_tiles > 0)
  expect floor_ahead(site.floor, lines.crossing, -1, 0) == lines.crossing.x - lines.across.left + 1
  expect floor_ahead(site.floor, lines.crossing, 1, 0) == lines.across.right - lines.crossing.x
  expect floor_ahead(site.floor, lines.crossing, 0, -1) == lines.crossing.y - lines.down.top + 1
  expect floor_ahead(site.floor, lines.crossing, 0, 1) == lines.down.bottom - lines.crossing.y
}

fn check_crossing(plan: Plan) {
  text = sheet(Job(plan))
  floor = floor_points(plan.shapes)
  tiled = tiled_points(plan).keys().filter(point => tile_at(plan.pattern, point).has(point))
  expect text.contains("None, as no tile is laid.") == tiled.is_empty()
  if tiled.is_empty() { return }

  [x, y] = numbers_after(text, "They cross at") else panic("can't read the crossing")
  crossing = Point { x, y }
  expect first_tiles(text)[0] == ("first", tile_at(plan.pattern, crossing))

  var bounds = Rect(x, y, 1, 1)
  for point in floor { bounds = bounds.hull(Rect(point.x, point.y, 1, 1)) }
  corners = tiled.filter(point => tile_at(plan.pattern, point).corner() == point)
  cuts = listed_cuts(text)
  if corners.is_empty() {
    nearest = cuts.min_by(
      cut => (steps_apart(first_point(cut, floor), bounds.middle()), cut.number)
    ) else panic("no tile is whole, so there are cuts")
    expect crossing == first_point(nearest, floor)
    expect text.contains("\nCut {nearest.number} touches both,")
  } else {
    whole = corners.filter(corner => not cuts.any(cut => cut.has(corner)))
    choices = if whole.is_empty() { corners } else { whole }
    expect choices.has(crossing) and text.contains("\nThe first tile touches both,")
    for other in choices {
      expect steps_apart(crossing, bounds.middle()) <= steps_apart(other, bounds.middle())
    }
  }
}

fn first_point(cut: ListedCut, floor: [Point]) -> Point {
  floor.first_where(point => cut.has(point)) else panic("cut {cut.number} isn't on the floor")
}

fn steps_apart(a: Point, b: Point) -> Int { (a.x - b.x).abs() + (a.y - b.y).abs() }

test "whenever anything is laid, the lines cross at the nearest corner of a tile, or of a piece" (
  slabs: SlabPlan,
) {
  check_crossing(slabs.small.plan())
  check_crossing(slabs.plan())
}

fn space_between(a: Rect, b: Rect) -> Int {
  max(max(a.left - b.right, b.left - a.right), max(a.top - b.bottom, b.top - a.bottom))
}

test "the first three tiles land on the plan's, a joint apart" (slabs: SlabPlan) {
  check_first_tiles(slabs.small.plan())
  check_first_tiles(slabs.plan())
}

fn check_first_tiles(plan: Plan) {
  pattern = plan.pattern
  text = sheet(Job(plan))
  [
    ("first", first),
    ("next in its course", next),
    ("in the next course", beside),
    ..,
  ] = first_tiles(text) else {
    expect text.contains("None, as no tile is laid.")
    expect numbers_after(text, "Whole tiles") == [0] and listed_cuts(text).is_empty()
    return
  }

  if text.contains("The first tile touches both") {
    expect numbers_after(text, "They cross at") == [first.left, first.top]
  }

  for tile in [first, next, beside] { expect tile == tile_at(pattern, tile.corner()) }
  for tile in [next, beside] { expect space_between(first, tile) == pattern.grout }

  expect next.size_text() == first.size_text()
  if pattern.style is :herringbone {
    // A course runs diagonally, and the next one stands at right angles to it.
    step = pattern.tile.width + pattern.grout
    expect (next.left - first.left).abs() == step and next.top - first.top == step
    expect beside.size_text() == first.transposed().size_text()
  } else if pattern.is_turned {
    expect next.left == first.left and beside.left != first.left
  } else {
    expect next.top == first.top and beside.top != first.top
  }
}

test "repeating the listed tiles lays the plan's pattern, however far it goes" (slabs: SlabPlan) {
  check_repeating(slabs.small.plan())
  check_repeating(slabs.plan())
}

fn check_repeating(plan: Plan) {
  listed = first_tiles(sheet(Job(plan))).map(((_, tile)) => tile)
  [first, next, ..] = listed else return
  last = listed[listed.size - 1]

  // The second tile gives the step along a course, and the last one starts the courses again.
  var laid = Set<Rect>()
  for tile in listed {
    for round in -12..=12 {
      for step in -12..=12 {
        laid.add(
          tile.moved(
            round * (last.left - first.left) + step * (next.left - first.left),
            round * (last.top - first.top) + step * (next.top - first.top),
          )
        )
      }
    }
  }

  for tile in laid { expect tile == tile_at(plan.pattern, tile.corner()) }
  for y in low..high by 10 {
    for x in low..high by 10 { expect laid.has(tile_at(plan.pattern, Point { x, y })) }
  }
}

// Returns three tiles' sizes and places, for 600 × 200 tiles whose lines cross where they start.
fn first_tile_rows(style: Style, is_turned: Bool) -> Text {
  tile = Tile { length: 600, width: 200 }
  pattern = Pattern { style, tile, grout: 5, is_turned, start_x: 1000, start_y: 900 }
  text = sheet(Job(Plan { ..gapless, shapes: [shape(:room, 0, 0, 2000, 1800)], pattern }))
  first_tiles(text)[..3]
    .map(((_, laid)) => "{laid.size_text()} at {laid.left - 1000}, {laid.top - 900}")
    .join("; ")
}

test first_tile_rows {
  :straight, false    => "600 × 200 at 0, 0; 600 × 200 at 605, 0; 600 × 200 at 0, 205"
  :straight, true     => "200 × 600 at 0, 0; 200 × 600 at 0, 605; 200 × 600 at -205, 0"
  :staggered, false   => "600 × 200 at 0, 0; 600 × 200 at 605, 0; 600 × 200 at 302, 205"
  :staggered, true    => "200 × 600 at 0, 0; 200 × 600 at 0, 605; 200 × 600 at -205, 302"
  :thirds, false      => "600 × 200 at 0, 0; 600 × 200 at 605, 0; 600 × 200 at 201, 205"
  :thirds, true       => "200 × 600 at 0, 0; 200 × 600 at 0, 605; 200 × 600 at -205, 201"
  :herringbone, false => "600 × 200 at 0, 0; 600 × 200 at 205, 205; 200 × 600 at 605, -400"
  :herringbone, true  => "200 × 600 at 0, 0; 200 × 600 at -205, 205; 600 × 200 at 0, 605"
}

test "a staggered pattern's courses are listed until one lines up with the first" {
  // A tile and its joint take 602 mm, so three shifts of 200 would fall 2 mm short.
  pattern = Pattern { ..Plan.sample().pattern, style: :thirds, grout: 2 }
  listed = first_tiles(sheet(Job(Plan { ..Plan.sample(), pattern })))
  expect listed.map(((_, tile)) => (tile.left - 1806, tile.top - 906))
    == [(0, 0), (602, 0), (200, 302), (401, 604), (0, 906)]
}
