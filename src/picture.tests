import ./plan { Plan }
import ./room { Shape }
import ./samples { SmallPattern, SmallShape, shape, small_room, squares }

fn drawn(shapes: [Shape], columns: Size, rows: Size) -> List<Text> {
  job = Job(Plan { ..Plan.sample(), shapes, pattern: squares })
  draw(job, Viewport.fitting(job.plan.extent(), columns, rows), [])
    .text()
    .lines()
    .map(line => copy line)
}

test "walls, joints, starting lines, cuts and both kinds of sliver are drawn" {
  lines = drawn([shape(:room, 0, 0, 1230, 800), shape(:tub, 900, 0, 330, 303)], 34, 12)
  expect lines == [
    " ┏━━━━━━━┯━━━━━━┯━━━━━━━┯━━━━━━┯┓",
    " ┃       │      ║       │······│▒",
    " ┃       │      ║       │··tub·│1",
    " ┃       │      ║       │······│▒",
    " ┠══════════════╬═══════════════┨",
    " ┃       │      ║       │      │█",
    " ┃       │      ║       │      2!",
    " ┃       │      ║       │      │█",
    " ┠───────┼──────║───────┼──────┼┨",
    " ┃   3   │  4   ║   5   │  6   7!",
    " ┗━━━━━━━┷━━━━━━┷━━━━━━━┷━━━━━━┷┛",
  ]
}

test "a sliver of one millimeter is marked in a large room" {
  expect drawn([shape(:room, 0, 0, 15_151, 15_150)], 40, 20).any(line => line.contains("█"))
}

test "any room can be drawn at any size" (
  extras: List<SmallShape>,
  small: SmallPattern,
  columns: samples.Small,
  rows: samples.Small,
) {
  job = Job(Plan { ..Plan.sample(), shapes: small_room(extras), pattern: small.pattern() })
  expect draw(job, Viewport.fitting(job.plan.extent(), columns, rows), []).rows == rows
}
