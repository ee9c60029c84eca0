import ./samples { gapless, shape, squares }

test "a room that's worked out by hand" {
  // Each of the 4 rows has 3 whole tiles and a cut of 91 mm, and two of those share a tile.
  job = Job(Plan { ..gapless, shapes: [shape(:room, 0, 0, 1000, 1209)], pattern: squares })
  expect job.layout.whole_tiles == 12 and job.layout.cuts.size == 4 and job.tiles_saved() == 2
  expect job.order == Order { tiles: 14, spares: 2, boxes: 2 }
}

test "a plan with no floor needs nothing" {
  job = Job(Plan { ..gapless, shapes: [shape(:tub, 0, 0, 700, 1700)] })
  expect job.order.boxes == 0 and job.score.slivers == 0
}
