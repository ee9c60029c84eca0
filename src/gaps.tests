// Movement gaps, from a plan to its printed sheet.
import ./geometry { Rect, Side }
import ./job { Job }
import ./plan { Plan }
import ./reading { listed_cuts, numbers_after }
import ./room { Shape, Site, WallGap }
import ./samples { SlabPlan, SmallGap, SmallPlan, enlarged, shape, sheet_for }
import ./sheet
import ./slow_floor { floor_points, tiled_points }

fn cuts_in(text: Str) -> List<Rect> { listed_cuts(text).map(cut => cut.laid) }
fn whole_tiles_in(text: Str) -> Int { numbers_after(text, "Whole tiles")[0] }

test "a room that just holds its tiles and the gap has no cuts, however it's drawn" {
  drawings: List<List<Shape>> = [
    [shape(:room, 0, 0, 918, 615)],
    [shape(:room, 0, 0, 500, 615), shape(:room, 500, 0, 418, 615), shape(:tub, 0, 0, 400, 615)],
  ]
  text = sheet_for(each(drawings))
  expect whole_tiles_in(text) == 6 and text.contains("nothing to cut")
  expect text.contains("║  309 from the left wall, 609 from the right wall")
  expect text.contains("═  309 from the top wall, 306 from the bottom wall")
  expect text.contains("Tile     300 × 300, grout 3, saw cut 2, gap at walls 6\n")
  expect text.contains("564,570 mm² = 540,000 of tile + 6,318 of grout + 18,252 of gap\n")
  expect text.ends_with("Buy 1 box of 8.\nBuy 4 m of edge foam.\n")
}

test "a cut that the gap narrows is a sliver" {
  text = sheet_for([shape(:room, 0, 0, 675, 312)])
  expect whole_tiles_in(text) == 2 and cuts_in(text) == [Rect(612, 6, 57, 300)]
  expect listed_cuts(text)[0].remark == "SLIVER" and text.contains("Buy 2 m of edge foam.")
}

test "the gap goes around a pillar and along a doorway, and each notch is listed whole" {
  shapes = [
    shape(:room, 0, 0, 1000, 1000),
    shape(:doorway, 200, 1000, 600, 120),
    shape(:wall, 400, 400, 100, 100),
  ]
  text = sheet_for(shapes, wall_gap: 10, side: 1200, start: (-50, -50))
  expect cuts_in(text) == [Rect(10, 10, 980, 1100)]
  expect text.lines().filter_map(line => line.cut_text("remove ").1)
    == ["120 × 120 at 380, 380", "200 × 120 at 0, 980", "200 × 120 at 780, 980"]
  expect text.contains("1,062,000 mm² = 1,015,600 of tile + 0 of grout + 46,400 of gap")
  expect text.contains("Buy 5 m of edge foam.")
}

test "no two notches of a piece could be listed as one" (slabs: SlabPlan, wall_gap: SmallGap) {
  for cut in listed_cuts(sheet.sheet(Job(Plan { ..slabs.plan(), wall_gap }))) {
    for at, a in cut.notches {
      for b in cut.notches[..at] {
        expect not a.overlaps(b) and a.hull(b).area() > a.area() + b.area()
      }
    }
  }
}

test "a strip splits the tiles that it crosses, whenever it was drawn" {
  (room, strip) = (shape(:room, 0, 0, 918, 615), shape(:strip, 450, -100, 10, 900))
  text = sheet_for(each([room, strip], [strip, room]))
  expect whole_tiles_in(text) == 4
  expect cuts_in(text) == [
    Rect(309, 6, 141, 300),
    Rect(460, 6, 149, 300),
    Rect(309, 309, 141, 300),
    Rect(460, 309, 149, 300),
  ]
  expect text.contains("564,570 mm² = 534,000 of tile + 6,288 of grout + 24,282 of gap")
  expect text.contains("║  612 from the left wall, 306 from the right wall")
  expect text.contains("Buy 4 m of edge foam.")
}

test "a strip that's right on a joint only takes its grout" {
  text = sheet_for([shape(:room, 0, 0, 918, 615), shape(:strip, 306, -100, 3, 900)])
  expect whole_tiles_in(text) == 6 and text.contains("nothing to cut")
  expect text.contains("+ 4,509 of grout + 20,061 of gap")
}

test "a strip with no gap at the walls is counted, and needs no foam" {
  text = sheet_for([shape(:room, 0, 0, 918, 615), shape(:strip, 450, -100, 10, 900)], wall_gap: 0)
  expect text.contains(" + 6,150 of gap\n") and text.contains("saw cut 2\n")
  expect text.ends_with(" of 8.\n")
}

test "the lines don't cross at a tile's corner that's in the gap" {
  text = sheet_for([shape(:room, 0, 0, 400, 400)], side: 600, start: (0, 0))
  expect cuts_in(text) == [Rect(6, 6, 388, 388)]
  expect numbers_after(text, "They cross at") == [6, 6] and text.contains("Cut 1 touches both")
  expect text.contains("║  6 from the left wall, 394 from the right wall")
}

test "nothing is laid in a room that's all gap" {
  text = sheet_for([shape(:room, 0, 0, 100, 900)], wall_gap: 50)
  expect text.contains("None, as no tile is laid.") and text.contains("Buy 0 boxes")
  expect text.contains("Buy 2 m of edge foam.")
}

test "one millimeter between two gaps is tiled" {
  text = sheet_for([shape(:room, 0, 0, 101, 900)], wall_gap: 50, start: (0, 0))
  expect cuts_in(text) == [Rect(50, 50, 1, 250), Rect(50, 303, 1, 300), Rect(50, 606, 1, 244)]
  expect listed_cuts(text).all(cut => cut.remark == "SLIVER")
  expect text.contains("Buy 3 m of edge foam.")
}

test "a gap of any size is left just where it's asked for" (small: SmallPlan, wall_gap: WallGap) {
  // The floor is as large as a small room's can be, so that the widest gap leaves some of it.
  var plan = Plan { ..small.plan(), wall_gap }
  plan.shapes[0] = shape(:room, -15, -15, 110, 110)
  tiled = Site(plan.shapes, wall_gap).tiled
  expected = tiled_points(plan)
  expect tiled.area() == expected.size and expected.all(point => tiled.has(point))
}

test "the sheet counts each millimeter once, and only names a gap that's there" (small: SmallPlan) {
  plan = small.plan()
  text = sheet.sheet(Job(plan))
  floor = floor_points(plan.shapes).size
  tiled = tiled_points(plan)
  tile = tiled.count(point => plan.pattern.tile_in(plan.pattern.slot_at(point)).has(point))
  var areas = "{tile.with_commas()} of tile + {(tiled.size - tile).with_commas()} of grout"
  if floor > tiled.size { areas.add(" + {(floor - tiled.size).with_commas()} of gap") }
  expect text.contains("\nFloor    {floor.with_commas()} mm² = {areas}\n")
  expect text.contains("gap at walls") == (plan.wall_gap > 0)
  expect text.contains("edge foam") == (plan.wall_gap > 0)
}

test "the foam goes along every edge of the floor, and a meter less wouldn't" (small: SmallPlan) {
  floor = Set.of(floor_points(small.plan().shapes))
  edges = Side.all.sum(side => floor.count(point => not floor.has(point.toward(side, 1))))

  // The room is drawn 125 times as large, so that 8 of those edges make a meter.
  large = enlarged(small.plan(), 125).shapes
  expect sheet_for(large, side: 3600).ends_with("\nBuy {edges.ceil_div(8)} m of edge foam.\n")
}

test "both sides of a pillar's corner count toward the foam, to the millimeter" {
  (depth, meters) = each((100, 4), (101, 5))
  text = sheet_for([shape(:room, 0, 0, 900, 900), shape(:wall, 400, 400, 100, depth)])
  expect text.contains("Buy {meters} m of edge foam.")
}
