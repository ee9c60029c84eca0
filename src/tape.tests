// The distances to the starting lines. The marks are tested in marks.tests.
import ./doorways { SmallDoorway, with_doorways }
import ./job { Job }
import ./pattern { Pattern }
import ./plan { Plan }
import ./reading { distance_rows, numbers_after }
import ./room { Shape }
import ./samples { SlabPlan, gapless, shape, squares, straight }
import ./sheet { sheet }
import ./slow_tape { tape }

// To the left, right, top and bottom.
fn lengths(site: Site, crossing: Point) -> List<Int> {
  Side.all.map(side => measure(site, crossing, side).length)
}

test "the lines are measured to the nearest walls, and not past a partition" {
  shapes = [shape(:room, 0, 0, 2000, 1300), shape(:wall, 200, 0, 100, 1000)]
  job = Job(Plan { ..gapless, shapes, pattern: squares })
  lines = job.lines else panic("there are whole tiles")
  expect lengths(job.site, lines.crossing) == [609, 1091, 606, 694]
}

test "a crossing on a wall's face is 0 from it, unless its square is in the doorway" {
  site = Site([
    shape(:room, 0, 0, 300, 100),
    shape(:wall, 100, 0, 10, 100),
    shape(:doorway, 100, 20, 10, 60),
  ])
  expect lengths(site, Point { x: 110, y: 20 }) == [0, 190, 20, 80]
  expect lengths(site, Point { x: 100, y: 20 }) == [100, 200, 0, 60]
}

test "a tape that has left one doorway stops at the next" {
  site = Site([
    shape(:room, 0, 0, 300, 100),
    shape(:doorway, -10, 20, 10, 60),
    shape(:doorway, 300, 20, 10, 60),
  ])
  crossing = Point { x: -4, y: 50 }
  expect measure(site, crossing, :left) == Distance { length: 6, landmark: :doorway_edge }
  expect measure(site, crossing, :right) == Distance { length: 304, landmark: :wall }
}

fn distances_for(shapes: [Shape], pattern: Pattern) -> List<Text> {
  distance_rows(sheet(Job(Plan { ..gapless, shapes, pattern })))
}

test "the sample bathroom is measured to its bottom wall, and not through the doorway" {
  pattern = Pattern { ..Plan.sample().pattern, start_x: -22, start_y: -29 }
  expect distances_for(room.sample_bathroom, pattern) == [
    "║  1787 from the left wall, 1283 from the right wall",
    "═  880 from the top wall, 970 from the bottom wall",
  ]
}

// The lines cross at 909, 606.
fn rows_after_adding(extras: [Shape]) -> List<Text> {
  distances_for([shape(:room, 0, 0, 2000, 1300)] + extras, squares)
}

test "a doorway in an outer wall changes no distance" {
  doorways: List<List<Shape>> = [
    [shape(:doorway, -100, 300, 100, 760), shape(:doorway, 600, -150, 760, 150)],
    [shape(:doorway, 1200, 1300, 760, 120)],  // Neither line meets this one.
    [shape(:doorway, 600, 1200, 760, 220)],   // This one overlaps the room.
  ]
  expect rows_after_adding(each(doorways)) == [
    "║  909 from the left wall, 1091 from the right wall",
    "═  606 from the top wall, 694 from the bottom wall",
  ]
}

test "an alcove's walls are walls" {
  expect rows_after_adding([shape(:alcove, 600, 1300, 760, 120)]) == [
    "║  909 from the left wall, 1091 from the right wall",
    "═  606 from the top wall, 814 from the bottom wall",
  ]
}

// A wall that's 100 thick, from the top of the room to the bottom, with a doorway through it.
fn partition(left: Int) -> List<Shape> {
  [shape(:wall, left, 0, 100, 1300), shape(:doorway, left, 300, 100, 760)]
}

test "a doorway through a partition stops the distance at its near face" {
  expect rows_after_adding(partition(1300)) == [
    "║  909 from the left wall, 391 from the right wall",
    "═  606 from the top wall, 694 from the bottom wall",
  ]
}

test "lines that cross in a doorway are measured from its edges, unless they leave it" {
  expect rows_after_adding(partition(850)) == [
    "║  909 from the left wall, 1091 from the right wall",
    "═  306 from the doorway's top edge, 454 from the doorway's bottom edge",
  ]
}

// Returns where the lines cross in a room of 900 × 1400, and the distances for the ═ line.
fn measured_down(extras: [Shape]) -> Text {
  shapes = [shape(:room, 0, 0, 900, 1400)] + extras
  pattern = straight(300, 300, 100, 100)
  [x, y] = numbers_after(sheet(Job(Plan { ..gapless, shapes, pattern })), "They cross at")
    else panic("can't read the crossing")
  "{x}, {y} {distances_for(shapes, pattern)[1]}"
}

test "a doorway that takes up its whole wall is measured to its far edge" {
  expect measured_down([shape(:doorway, 0, 1400, 900, 120)])
    == "403, 706 ═  706 from the top wall, 814 from the doorway's bottom edge"
}

test "any wall that's left beside a doorway is measured to" {
  (left, width) = each((0, 880), (0, 899), (1, 899))
  expect measured_down([shape(:doorway, left, 1400, width, 120)])
    == "403, 706 ═  706 from the top wall, 694 from the bottom wall"
}

test "the tape goes through a doorway that takes up its whole wall, and into the next room" {
  expect measured_down([shape(:doorway, 0, 1400, 900, 120), shape(:room, 0, 1520, 900, 1000)])
    == "403, 1312 ═  1312 from the top wall, 1208 from the bottom wall"
}

test "a tape from each wall or edge that the sheet names ends at the crossing" (
  slabs: SlabPlan,
  doorways: List<SmallDoorway>,
  are_doorways_last: Bool,
) {
  for plan in with_doorways(slabs, doorways, are_doorways_last) {
    job = Job(plan)
    shapes = plan.shapes
    crossing = job.lines?.crossing else continue
    expect distance_rows(sheet(job)) == [
      "║  {tape(shapes, crossing, "left", -1, 0)}, {tape(shapes, crossing, "right", 1, 0)}",
      "═  {tape(shapes, crossing, "top", 0, -1)}, {tape(shapes, crossing, "bottom", 0, 1)}",
    ]
  }
}
