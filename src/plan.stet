// All that the tiler has drawn and chosen.
import json { Json }
import ./boxes { SparesPercent, TilesPerBox }
import ./cutting { Saw }
import ./geometry { Rect }
import ./pattern { Pattern, Tile, max_side }
import ./room { Shape, WallGap }

pub type MinWidth = Int where 0 <= it <= max_side

pub data Plan {
  shapes: List<Shape>,
  pattern: Pattern,
  // A cut that's narrower than this is a sliver.
  min_width: MinWidth,
  saw: Saw,
  spares_percent: SparesPercent,
  tiles_per_box: TilesPerBox,
  // A plan that was saved before there were gaps has none.
  wall_gap: WallGap = 0,
}

pub Plan is Json { is_saved = true }

// What a new plan starts as.
pub fn Plan.sample() -> Plan {
  Plan {
    shapes: room.sample_bathroom,
    pattern: Pattern { style: :straight, tile: Tile { length: 600, width: 300 }, grout: 3 },
    min_width: 60,
    saw: Saw { kerf: 2, keeps_edges: true },
    spares_percent: 10,
    tiles_per_box: 8,
    wall_gap: 6,
  }
}

// Returns all that's drawn, or a square meter if nothing is.
pub fn Plan.extent(self) -> Rect {
  var extent = @shapes.first()?.rect() else Rect(0, 0, 1000, 1000)
  for shape in @shapes { extent = extent.hull(shape.rect()) }
  extent
}
