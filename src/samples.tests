// Rooms and patterns for tests. The generated ones are small, so that a model can look at every
// square millimeter, and so that walls often meet tiles' edges and each other.
import ./boxes { SparesPercent, TilesPerBox }
import ./cutting { Saw }
import ./geometry { Point, Rect, Side }
import ./pattern { Pattern, Style, Tile }
import ./plan { Plan }
import ./room { Kind, Shape }

pub type Small = Int where 0 <= it <= 60
pub type Tiny = Int where 0 <= it <= 4
pub type SmallGap = Int where 1 <= it <= 12

pub data SmallShape { kind: Kind, left: Small, top: Small, width: Small, depth: Small }

pub data SmallPattern {
  style: Style,
  extra_length: Small,
  extra_width: Tiny,
  grout: Tiny,
  is_turned: Bool,
  start_x: i8,
  start_y: i8,
}

// Every small room lies between these two coordinates, both ways.
pub const low = -20
pub const high = 101

pub fn small_room(extras: [SmallShape]) -> List<Shape> {
  [shape(:room, 0, 0, 70, 55)] + extras.first_items(6).map(extra => {
    shape(extra.kind, extra.left + low, extra.top + low, extra.width + 1, extra.depth + 1)
  })
}

pub fn SmallPattern.pattern(self) -> Pattern {
  width = 20 + @extra_width
  Pattern {
    style: @style,
    tile: Tile { length: width + @extra_length, width },
    grout: @grout,
    is_turned: @is_turned,
    start_x: @start_x,
    start_y: @start_y,
  }
}

pub data SmallPlan {
  extras: List<SmallShape>,
  pattern: SmallPattern,
  min_width: Small,
  kerf: Tiny,
  keeps_edges: Bool,
  spares_percent: SparesPercent,
  tiles_per_box: TilesPerBox,
  wall_gap: SmallGap?,
}

pub fn SmallPlan.plan(self) -> Plan {
  Plan {
    shapes: small_room(@extras),
    pattern: @pattern.pattern(),
    min_width: @min_width,
    saw: Saw { kerf: @kerf, keeps_edges: @keeps_edges },
    spares_percent: @spares_percent,
    tiles_per_box: @tiles_per_box,
    wall_gap: @wall_gap else 0,
  }
}

// Its tiles are longer than the room, so often none of them has its top left corner on the floor.
pub data SlabPlan { small: SmallPlan, extra_width: Small }

pub fn SlabPlan.plan(self) -> Plan {
  var plan = @small.plan()
  tile = plan.pattern.tile
  plan.pattern.tile = Tile { length: tile.length + 100, width: tile.width + @extra_width }
  plan
}

// A small room is too small for a chalk mark to leave the crossing, so this draws it ten times as
// large. The tiles stay as they are.
pub fn enlarged(plan: Plan) -> Plan {
  shapes = plan.shapes.map(drawn => {
    shape(drawn.kind, 10 * drawn.left, 10 * drawn.top, 10 * drawn.width, 10 * drawn.depth)
  })

  Plan { ..plan, shapes }
}

pub fn shape(kind: Kind, left: Int, top: Int, width: Int, depth: Int) -> Shape {
  Shape { kind, left, top, width, depth }
}

pub fn is_drawn_as_floor(shapes: [Shape], x: Int, y: Int) -> Bool {
  var is_floor = false
  for drawn in shapes {
    if 0 <= x - drawn.left < drawn.width and 0 <= y - drawn.top < drawn.depth {
      if drawn.kind is :room | :alcove | :doorway { is_floor = true }
      if drawn.kind is :wall { is_floor = false }
    }
  }

  is_floor
}

// Returns each square millimeter of a small room's floor, in reading order.
pub fn floor_points(shapes: [Shape]) -> List<Point> {
  var points = List<Point>()
  for y in low..high {
    for x in low..high {
      if is_drawn_as_floor(shapes, x, y) { points.push(Point { x, y }) }
    }
  }

  points
}

// Returns those that aren't gap. They have only floor as far as the gap reaches across, and so do
// all that are within its reach above and below them. And no strip is over them.
pub fn tiled_points(plan: Plan) -> Set<Point> {
  steps = List.filled_by(2 * plan.wall_gap + 1, at => at - plan.wall_gap)
  var points = Set.of(floor_points(plan.shapes))
  for side in [Side.right, Side.bottom] {
    kept = points.keys().filter(point => steps.all(step => points.has(point.toward(side, step))))
    points = Set.of(kept)
  }

  strips = plan.shapes.filter(drawn => drawn.kind is :strip)
  points.retain(point => not strips.any(strip => strip.rect().has(point)))
  points
}

// Says whether the left, top, right and bottom sides of the part lie on the tile's.
pub fn factory_edges(part: Rect, tile: Rect) -> [Bool; 4] {
  [
    part.left == tile.left,
    part.top == tile.top,
    part.right == tile.right,
    part.bottom == tile.bottom,
  ]
}

// Tiles of 300 by 300 mm, with 3 mm of grout.
pub const squares = Pattern { style: :straight, tile: Tile { length: 300, width: 300 }, grout: 3 }

// The sample plan, tiled right up to its walls.
pub const gapless = Plan { ..Plan.sample(), wall_gap: 0 }
