// Chalk marks, from a plan to its printed sheet.
import ./doorways { SmallDoorway, with_doorways }
import ./geometry { Point, Side }
import ./job { Job }
import ./plan { Plan }
import ./reading { mark_rows, numbers_after }
import ./room { Site }
import ./samples { SlabPlan, enlarged, shape, sheet_for }
import ./sheet { sheet }
import ./slow_floor { is_drawn_as_floor }
import ./slow_tape { taped_mark }
import ./tape { ChalkMark, Distance, chalk_mark }

test "a mark is 100 in from its end, unless the crossing is nearer" {
  site = Site([shape(:room, 0, 0, 1000, 1000)])
  (near, inset) = each((1, 1), (99, 99), (100, 100), (101, 100), (999, 100))
  crossing = Point { x: near, y: 1000 - near }
  expect chalk_mark(site, crossing, :left).point == Point { ..crossing, x: inset }
  expect chalk_mark(site, crossing, :bottom).point == Point { ..crossing, y: 1000 - inset }
}

test "a mark is measured from the wall that's beside it" {
  site = Site([shape(:room, 0, 0, 2000, 1300), shape(:wall, 0, 0, 500, 400)])
  expect chalk_mark(site, Point { x: 909, y: 606 }, :top) == ChalkMark {
    point: Point { x: 909, y: 100 },
    from_side: Distance { length: 409, landmark: :wall },
    from_end: Distance { length: 100, landmark: :wall },
  }
}

test "each mark is on the line that's drawn, and on the floor" (slabs: SlabPlan) {
  for small in [slabs.small.plan(), slabs.plan()] {
    // A small room is too small for a mark to leave the crossing.
    for plan in [small, enlarged(small, 10)] {
      job = Job(plan)
      lines = job.lines else continue
      for end in Side.all {
        point = chalk_mark(job.site, lines.crossing, end).point
        line = if end is :top | :bottom { lines.down } else { lines.across }
        expect line.has(point) and is_drawn_as_floor(plan.shapes, point.x, point.y)
      }
    }
  }
}

test "the marks come between the starting lines and the cut list" {
  expect sheet_for([shape(:room, 0, 0, 918, 615)]).contains("""
    in the next course  300 × 300  0, 303

    CHALK MARKS
    Snap each line between its two marks.
    ║  309 from the left wall, 100 from the top wall
    ║  309 from the left wall, 100 from the bottom wall
    ═  309 from the top wall, 100 from the left wall
    ═  309 from the top wall, 100 from the right wall

    CUT LIST
    """)
}

test "a crossing that's near an end is that end's mark" {
  expect mark_rows(sheet_for([shape(:room, 0, 0, 675, 312)])) == [
    "║  309 from the left wall, 6 from the top wall",
    "║  309 from the left wall, 100 from the bottom wall",
    "═  6 from the top wall, 100 from the left wall",
    "═  6 from the top wall, 100 from the right wall",
  ]
}

test "99 from an end is near, and 100 is just far enough" {
  text = sheet_for([shape(:room, 0, 0, 400, 400)], wall_gap: 0, side: 600, start: (100, 99))
  expect mark_rows(text) == [
    "║  100 from the left wall, 99 from the top wall",
    "║  100 from the left wall, 100 from the bottom wall",
    "═  99 from the top wall, 100 from the left wall",
    "═  99 from the top wall, 100 from the right wall",
  ]
}

test "lines that start from a cut have marks" {
  expect mark_rows(sheet_for([shape(:room, 0, 0, 400, 400)], side: 600, start: (0, 0))) == [
    "║  6 from the left wall, 6 from the top wall",
    "║  6 from the left wall, 100 from the bottom wall",
    "═  6 from the top wall, 6 from the left wall",
    "═  6 from the top wall, 100 from the right wall",
  ]
}

test "a strip doesn't move a mark" {
  text = sheet_for([shape(:room, 0, 0, 918, 615), shape(:strip, 450, -100, 10, 900)])
  expect mark_rows(text) == [
    "║  612 from the left wall, 100 from the top wall",
    "║  612 from the left wall, 100 from the bottom wall",
    "═  309 from the top wall, 100 from the left wall",
    "═  309 from the top wall, 100 from the right wall",
  ]
}

test "a line may end at a doorway's edge" {
  text = sheet_for([shape(:room, 0, 0, 918, 2000), shape(:doorway, 0, 2000, 918, 80)])
  expect mark_rows(text) == [
    "║  309 from the left wall, 100 from the top wall",
    "║  309 from the left wall, 100 from the doorway's bottom edge",
    "═  915 from the top wall, 100 from the left wall",
    "═  915 from the top wall, 100 from the right wall",
  ]
}

test "a floor with no starting lines has no marks" {
  expect sheet_for([shape(:room, 0, 0, 100, 900)], wall_gap: 50)
    .contains("\n\nSTARTING LINES\nNone, as no tile is laid.\n\nCUT LIST\n")
}

test "a mark that's in a doorway is measured from its edges" {
  text = sheet_for([shape(:room, 0, 0, 918, 2000), shape(:doorway, 0, 2000, 918, 120)])
  expect mark_rows(text)[1]
    == "║  309 from the doorway's left edge, 100 from the doorway's bottom edge"
}

test "where the walls step in or out, each mark is measured from the wall beside it" {
  text = sheet_for([
    shape(:room, 0, 0, 2000, 1300),
    shape(:wall, 0, 0, 500, 400),
    shape(:alcove, -300, 1000, 300, 300),
    shape(:alcove, 1700, -250, 300, 250),
  ])
  expect numbers_after(text, "They cross at") == [915, 612]
  expect mark_rows(text) == [
    "║  415 from the left wall, 100 from the top wall",
    "║  1215 from the left wall, 100 from the bottom wall",
    "═  212 from the top wall, 100 from the left wall",
    "═  862 from the top wall, 100 from the right wall",
  ]
}

test "both of a very short line's marks are the crossing" {
  expect mark_rows(sheet_for([shape(:room, 0, 0, 918, 90)]))[..2] == [
    "║  309 from the left wall, 6 from the top wall",
    "║  309 from the left wall, 84 from the bottom wall",
  ]
}

test "a tape from each wall or edge that a mark's row names ends at that mark" (
  slabs: SlabPlan,
  doorways: List<SmallDoorway>,
  are_doorways_last: Bool,
) {
  for plan in with_doorways(slabs, doorways, are_doorways_last) {
    check_marks(plan)

    // A small room is too small for a mark to leave the crossing.
    check_marks(enlarged(Plan { ..plan, pattern: slabs.plan().pattern }, 10))
  }
}

fn check_marks(plan: Plan) {
  job = Job(plan)
  text = sheet(job)
  expect text.contains("CHALK MARKS") == (job.lines is not none)
  crossing = job.lines?.crossing else return
  expect mark_rows(text) == [
    "║  {taped_mark(plan.shapes, crossing, "top", 0, -1)}",
    "║  {taped_mark(plan.shapes, crossing, "bottom", 0, 1)}",
    "═  {taped_mark(plan.shapes, crossing, "left", -1, 0)}",
    "═  {taped_mark(plan.shapes, crossing, "right", 1, 0)}",
  ]
}
