// The two chalk lines that the tiler starts from. They run along the left and top edges of a tile
// or a piece near the middle of the floor, since the pattern's own starting point may be behind a
// wall.
import ./geometry { Point, Rect }
import ./layout { Cut }
import ./pattern { Pattern, Slot, cells_never_overlap }
import ./region { Region }
import ./room { Site }

// The lines cross at the top left corner of the tile in `slot`, or else of a piece of that tile,
// whose index is then `cut`. `across` and `down` are the lines themselves, a millimeter thick, as
// far as the floor goes, which may be over a gap or through a doorway.
pub data StartingLines { slot: Slot, cut: Size?, crossing: Point, across: Rect, down: Rect }

// Returns none if nothing is laid.
pub fn starting_lines(site: Site, pattern: Pattern, cuts: [Cut]) -> StartingLines? {
  proved require layout.are_cuts_for(cuts, site.tiled, pattern)

  claim if not cuts.is_empty() { result is not none }
  claim if result is some(lines) { site.tiled.has(lines.crossing) }
  claim if result is some(lines) {
    if lines.cut is some(index) {
      index < cuts.size
        and lines.crossing == cuts[index].corner()
        and pattern.tile_in(lines.slot) == cuts[index].tile
    } else {
      lines.crossing == pattern.tile_in(lines.slot).corner()
    }
  }

  prove if not cuts.is_empty() { site.tiled.has(cuts[0].corner()) }
  bounds = try site.floor.bounds()
  if first_slot(site.tiled, bounds, pattern) is some(slot) {
    return lines_through(pattern.tile_in(slot).corner(), slot, none, site.floor, bounds)
  }

  index = try cuts.find_min_by(cut => from_middle(bounds, cut.corner()))
  corner = cuts[index].corner()
  slot = pattern.slot_at(corner)
  prove every other: Slot {
    if other != slot { not pattern.cell(other).has(corner) }
  } by {
    cells_never_overlap(pattern, other, slot)
  }

  lines_through(corner, slot, index, site.floor, bounds)
}

fn lines_through(
  crossing: Point,
  slot: Slot,
  cut: Size?,
  floor: Region,
  bounds: Rect,
) -> StartingLines {
  across = Rect { ..bounds, top: crossing.y, bottom: crossing.y + 1 }
  down = Rect { ..bounds, left: crossing.x, right: crossing.x + 1 }
  StartingLines {
    slot,
    cut,
    crossing,
    across: end_to_end(floor, across, crossing),
    down: end_to_end(floor, down, crossing),
  }
}

fn from_middle(bounds: Rect, point: Point) -> Int {
  middle = bounds.middle()
  (point.x - middle.x).abs() + (point.y - middle.y).abs()
}

// Chooses a whole tile if there is one, and then the one that's nearest to the middle. Returns none
// if no tile has its top left corner on the tiled floor.
fn first_slot(tiled: Region, bounds: Rect, pattern: Pattern) -> Slot? {
  claim if result is some(slot) { tiled.has(pattern.tile_in(slot).corner()) }

  var best: Slot? = none, best_rank = (true, Int.max_value())
  pattern.each_slot(bounds, slot => {
    tile = pattern.tile_in(slot)
    distance = from_middle(bounds, tile.corner())
    if (false, distance) < best_rank and tiled.has(tile.corner()) {
      rank = (tiled.area_in(tile) < tile.area(), distance)
      if rank < best_rank { (best, best_rank) = (slot, rank) }
    }
  })

  best
}

fn end_to_end(floor: Region, line: Rect, through: Point) -> Rect {
  floor.within(line).pieces().first_where(piece => piece.has(through))?.bounds()
    else panic("the crossing is on the floor")
}
