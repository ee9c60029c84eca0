// Rooms and patterns for tests. The generated ones are small, so that a model can look at every
// square millimeter, and so that walls often meet tiles' edges and each other.
import ./boxes { SparesPercent, TilesPerBox }
import ./cutting { Saw }
import ./geometry { Point, Rect }
import ./job { Job }
import ./pattern { Pattern, Style, Tile }
import ./plan { Plan }
import ./room { Kind, Shape, WallGap }
import ./sheet

pub type Small = Int where 0 <= it <= 60
pub type Tiny = Int where 0 <= it <= 4
pub type SmallGap = Int where 1 <= it <= 12

pub data SmallShape { kind: Kind, left: Small, top: Small, width: Small, depth: Small }

pub data SmallPattern {
  style: Style,
  extra_length: Small,
  extra_width: Tiny,
  grout: Tiny,
  is_turned: Bool,
  start_x: i8,
  start_y: i8,
}

// Every small room lies between these two coordinates, both ways.
pub const low = -20
pub const high = 101

pub fn small_room(extras: [SmallShape]) -> List<Shape> {
  [shape(:room, 0, 0, 70, 55)] + extras.first_items(6).map(extra => {
    shape(extra.kind, extra.left + low, extra.top + low, extra.width + 1, extra.depth + 1)
  })
}

pub fn SmallPattern.pattern(self) -> Pattern {
  width = 20 + @extra_width
  Pattern {
    style: @style,
    tile: Tile { length: width + @extra_length, width },
    grout: @grout,
    is_turned: @is_turned,
    start_x: @start_x,
    start_y: @start_y,
  }
}

pub data SmallPlan {
  extras: List<SmallShape>,
  pattern: SmallPattern,
  min_width: Small,
  kerf: Tiny,
  keeps_edges: Bool,
  spares_percent: SparesPercent,
  tiles_per_box: TilesPerBox,
  wall_gap: SmallGap?,
}

pub fn SmallPlan.plan(self) -> Plan {
  Plan {
    shapes: small_room(@extras),
    pattern: @pattern.pattern(),
    min_width: @min_width,
    saw: Saw { kerf: @kerf, keeps_edges: @keeps_edges },
    spares_percent: @spares_percent,
    tiles_per_box: @tiles_per_box,
    wall_gap: @wall_gap else 0,
  }
}

// Its tiles are longer than the room, so often none of them has its top left corner on the floor.
pub data SlabPlan { small: SmallPlan, extra_width: Small }

pub fn SlabPlan.plan(self) -> Plan {
  var plan = @small.plan()
  tile = plan.pattern.tile
  plan.pattern.tile = Tile { length: tile.length + 100, width: tile.width + @extra_width }
  plan
}

// Draws the room so many times as large. The tiles stay as they are.
pub fn enlarged(plan: Plan, times: Int) -> Plan {
  shapes = plan.shapes.map(drawn => {
    shape(
      drawn.kind,
      times * drawn.left,
      times * drawn.top,
      times * drawn.width,
      times * drawn.depth,
    )
  })

  Plan { ..plan, shapes }
}

pub fn shape(kind: Kind, left: Int, top: Int, width: Int, depth: Int) -> Shape {
  Shape { kind, left, top, width, depth }
}

// Says whether the left, top, right and bottom sides of the part lie on the tile's.
pub fn factory_edges(part: Rect, tile: Rect) -> [Bool; 4] {
  [
    part.left == tile.left,
    part.top == tile.top,
    part.right == tile.right,
    part.bottom == tile.bottom,
  ]
}

// Tiles of 300 by 300 mm, with 3 mm of grout.
pub const squares = Pattern { style: :straight, tile: Tile { length: 300, width: 300 }, grout: 3 }

pub fn straight(length: Int, width: Int, start_x: Int, start_y: Int) -> Pattern {
  Pattern { ..squares, tile: Tile { length, width }, start_x, start_y }
}

// The sample plan, tiled right up to its walls.
pub const gapless = Plan { ..Plan.sample(), wall_gap: 0 }

// Returns the sheet for a room in square tiles.
pub fn sheet_for(
  shapes: [Shape],
  wall_gap: WallGap = 6,
  side: Int = 300,
  start: (Int, Int) = (6, 6),
) -> Text {
  sheet.sheet(Job(Plan {
    ..Plan.sample(),
    shapes,
    pattern: straight(side, side, start.0, start.1),
    wall_gap,
  }))
}

pub fn tile_at(pattern: Pattern, point: Point) -> Rect { pattern.tile_in(pattern.slot_at(point)) }
