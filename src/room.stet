// A room is drawn as rectangles, each of which adds floor, takes it away, hides it or leaves it
// bare.
import ./geometry { Point, Rect }
import ./region { Region }

pub table Effect | title: Str {
  adds_floor     | "adds floor"
  removes_floor  | "isn't tiled"
  hides_floor    | "hides tiles"
  leaves_gap     | "leaves a gap"
}

pub table Kind | key: Char | effect: Effect {
  room         | 'r'       | :adds_floor
  alcove       | 'a'       | :adds_floor
  doorway      | 'd'       | :adds_floor
  wall         | 'w'       | :removes_floor
  tub          | 't'       | :hides_floor
  fixture      | 'f'       | :hides_floor
  strip        | 'm'       | :leaves_gap
}

// Nothing is drawn further than this from the plan's origin. It's far beyond any bathroom, and
// bounds the number of tiles that each key has to lay again.
pub const max_distance = 20_000
pub const too_far = "That would be over {max_distance} mm from the plan's origin."

pub type Position = Int where -max_distance <= it <= max_distance
pub type Extent = Int where 1 <= it <= 2 * max_distance

pub const max_wall_gap = 50

// How much floor is left bare along each wall, so that the tiles can move.
pub type WallGap = Int where 0 <= it <= max_wall_gap

pub data Shape { kind: Kind, left: Position, top: Position, width: Extent, depth: Extent }
  where left + width <= max_distance and top + depth <= max_distance, "goes off the plan"

// Returns none if any of it would be off the plan.
pub fn Shape.from_rect(kind: Kind, rect: Rect) -> Shape? {
  if not Rect(-max_distance, -max_distance, 2 * max_distance, 2 * max_distance).contains(rect) {
    return none
  }

  Shape { kind, left: rect.left, top: rect.top, width: rect.width(), depth: rect.height() }
}

pub fn Shape.rect(self) -> Rect { Rect(@left, @top, @width, @depth) }

// The last shape that adds or removes floor at a point decides, so a doorway can go through a wall.
spec fn is_floor(shapes: [Shape], point: Point) -> Bool {
  last = shapes.last() else return false
  if last.kind.effect is :adds_floor | :removes_floor and last.rect().has(point) {
    last.kind.effect is :adds_floor
  } else {
    is_floor(shapes[..shapes.size - 1], point)
  }
}

spec fn is_walled_floor(shapes: [Shape], point: Point) -> Bool {
  is_floor(shapes.filter(shape => shape.kind is not :doorway), point)
}

proof fn doorways_only_add_floor(shapes: [Shape], point: Point) {
  claim if is_walled_floor(shapes, point) { is_floor(shapes, point) }

  if shapes.size > 0 { doorways_only_add_floor(shapes[..shapes.size - 1], point) }
}

// Returns all that's to be tiled, which includes what's under the fixtures.
pub fn floor_of(shapes: [Shape]) -> Region {
  claim every point: Point { result.has(point) == is_floor(shapes, point) }

  var floor = Region()
  for shape in shapes {
    match shape.kind.effect {
      :adds_floor => floor = floor.plus(shape.rect())
      :removes_floor => floor = floor.without(shape.rect())
      :hides_floor | :leaves_gap => {}
    }
  }

  floor
}

spec fn is_hidden(shapes: [Shape], point: Point) -> Bool {
  any shape in shapes {
    shape.kind.effect is :hides_floor and shape.rect().has(point)
  }
}

fn fixtures_of(shapes: [Shape]) -> Region {
  claim every point: Point { result.has(point) == is_hidden(shapes, point) }

  var fixtures = Region()
  for shape in shapes {
    if shape.kind.effect is :hides_floor { fixtures = fixtures.plus(shape.rect()) }
  }

  fixtures
}

spec fn is_under_strip(shapes: [Shape], point: Point) -> Bool {
  any shape in shapes { shape.kind is :strip and shape.rect().has(point) }
}

fn without_strips(take floor: Region, shapes: [Shape]) -> Region {
  claim every point: Point {
    result.has(point) == ((old floor).has(point) and not is_under_strip(shapes, point))
  }

  for shape in shapes {
    if shape.kind.effect is :leaves_gap { floor = floor.without(shape.rect()) }
  }

  floor
}

spec fn is_gap(shapes: [Shape], wall_gap: Int, point: Point) -> Bool {
  is_floor(shapes, point)
    and (is_under_strip(shapes, point) or any other: Point {
      point.is_near(other, wall_gap) and not is_floor(shapes, other)
    })
}

// What a pattern needs to know about a room, worked out once for all of its offsets.
// `walled_floor` is what the floor would be if no doorway were drawn, so each of its edges is the
// face of a wall. `doorways` is the rest of the floor. `tiled` is the floor less its gaps, which is
// all that gets tile or grout.
pub type Site {
  pub readonly floor: Region,
  pub readonly walled_floor: Region,
  pub readonly doorways: Region,
  pub readonly rim: List<Rect>,
  pub readonly tiled: Region,
  pub readonly tiled_rim: List<Rect>,
  pub readonly fixtures: Region,
}
  claim every point: Point {
    @doorways.has(point) == (@floor.has(point) and not @walled_floor.has(point))
  }
  claim every point: Point {
    if @walled_floor.has(point) { @floor.has(point) }
  }
  claim every point: Point {
    if @tiled.has(point) { @floor.has(point) }
  }
  claim @floor.is_ringed_by(@rim)
  claim @tiled.is_ringed_by(@tiled_rim)

pub spec fn Site.is_as_drawn(self, shapes: [Shape], wall_gap: Int) -> Bool {
  every point: Point {
    @floor.has(point) == is_floor(shapes, point)
      and @walled_floor.has(point) == is_walled_floor(shapes, point)
      and @tiled.has(point) == (is_floor(shapes, point) and not is_gap(shapes, wall_gap, point))
      and @fixtures.has(point) == is_hidden(shapes, point)
  }
}

pub fn Site.new(shapes: [Shape], wall_gap: WallGap = 0) -> Site {
  claim result.is_as_drawn(shapes, wall_gap)

  floor = floor_of(shapes)
  walled_floor = floor_of(shapes.filter(shape => shape.kind is not :doorway))
  prove every point: Point {
    if walled_floor.has(point) { floor.has(point) }
  } by {
    doorways_only_add_floor(shapes, point)
  }

  doorways = floor.minus(walled_floor)
  rim = floor.rim()
  var tiled = without_strips(floor.shrunk(wall_gap), shapes), tiled_rim = copy rim
  if tiled != floor {
    // Taking the gaps off leaves many small parts, which would make the pieces slow to measure.
    tiled = tiled.without_seams()
    tiled_rim = tiled.rim()
  }

  Site { floor, walled_floor, doorways, rim, tiled, tiled_rim, fixtures: fixtures_of(shapes) }
}

pub fn Site.gap_area(self) -> Int { @floor.area() - @tiled.area() }

// Returns a shape of the usual size, somewhere likely in the first room, for the tiler to adjust.
pub fn new_shape(kind: Kind, shapes: [Shape]) -> Shape {
  room = shapes.first_where(shape => shape.kind is :room)?.rect() else Rect(0, 0, 2000, 2000)
  rect = match kind {
    :room => Rect(if shapes.is_empty() { 0 } else { room.right }, room.top, 2000, 2000)
    :alcove => Rect(room.right, room.top, 600, 900)
    :doorway => Rect(room.middle().x - 380, room.bottom, 760, 120)
    :wall => Rect(room.middle().x, room.top, 100, 600)
    :tub => Rect(room.left, room.top, 750, 1700)
    :fixture => Rect(room.right - 600, room.top, 600, 450)
    // It may be too deep to start at the origin, so it's kept on the plan where it is.
    :strip => Rect(min(room.middle().x, max_distance - 10), room.top, 10, room.height())
  }

  // Beside a room at the very edge of the plan, there's no space.
  Shape.from_rect(kind, rect)
    else Shape { kind, left: 0, top: 0, width: rect.width(), depth: rect.height() }
}

// What a new plan starts with.
pub const sample_bathroom: List<Shape> = [
  Shape { kind: :room, left: 0, top: 0, width: 2450, depth: 1850 },
  Shape { kind: :alcove, left: 2450, top: 0, width: 620, depth: 940 },
  Shape { kind: :doorway, left: 1400, top: 1850, width: 760, depth: 120 },
  Shape { kind: :tub, left: 0, top: 0, width: 750, depth: 1700 },
]

expect floor_of(sample_bathroom).area() == 2450 * 1850 + 620 * 940 + 760 * 120

test "a doorway opens a wall that was drawn before it" {
  floor = floor_of([
    Shape { kind: :room, left: 0, top: 0, width: 300, depth: 100 },
    Shape { kind: :wall, left: 100, top: 0, width: 10, depth: 100 },
    Shape { kind: :doorway, left: 100, top: 20, width: 10, depth: 60 },
  ])
  expect floor.area() == 300 * 100 - 10 * 40
}
