// The two chalk lines that the tiler starts from. They run along the left and top edges of a tile
// near the middle of the floor, since the pattern's own starting point may be behind a wall.
import ./geometry { Point, Rect }
import ./pattern { Pattern, Slot }
import ./region { Region }

// The lines cross at the top left corner of the tile in `slot`. `across` and `down` are the lines
// themselves, a millimeter thick, from wall to wall.
pub data StartingLines { slot: Slot, crossing: Point, across: Rect, down: Rect }

pub fn StartingLines.from_left_wall(self) -> Int { @crossing.x - @across.left }
pub fn StartingLines.from_right_wall(self) -> Int { @across.right - @crossing.x }
pub fn StartingLines.from_top_wall(self) -> Int { @crossing.y - @down.top }
pub fn StartingLines.from_bottom_wall(self) -> Int { @down.bottom - @crossing.y }

// Returns none if no tile has its top left corner on the floor, and then every piece is a cut.
pub fn starting_lines(floor: Region, pattern: Pattern) -> StartingLines? {
  claim if result is some(lines) { lines.crossing == pattern.tile_in(lines.slot).corner() }

  bounds = try floor.bounds()
  slot = try first_slot(floor, bounds, pattern)
  crossing = pattern.tile_in(slot).corner()
  across = Rect { ..bounds, top: crossing.y, bottom: crossing.y + 1 }
  down = Rect { ..bounds, left: crossing.x, right: crossing.x + 1 }
  StartingLines {
    slot,
    crossing,
    across: wall_to_wall(floor, across, crossing),
    down: wall_to_wall(floor, down, crossing),
  }
}

// Chooses a whole tile if there is one, and then the one that's nearest to the middle.
fn first_slot(floor: Region, bounds: Rect, pattern: Pattern) -> Slot? {
  middle = bounds.middle()
  var best: Slot? = none, best_rank = (true, Int.max_value())
  pattern.each_slot(bounds, slot => {
    tile = pattern.tile_in(slot)
    distance = (tile.left - middle.x).abs() + (tile.top - middle.y).abs()
    if (false, distance) < best_rank and floor.has(tile.corner()) {
      rank = (floor.area_in(tile) < tile.area(), distance)
      if rank < best_rank { (best, best_rank) = (slot, rank) }
    }
  })

  best
}

fn wall_to_wall(floor: Region, line: Rect, through: Point) -> Rect {
  floor.within(line).pieces().first_where(piece => piece.has(through))?.bounds()
    else panic("the crossing is on the floor")
}
