// Any shape with square corners, such as a floor or a notched piece of tile.
import ./geometry { Point, Rect, layers }

pub type Region { pub readonly parts: List<Rect> = [] }
  // The parts never overlap, so nothing is counted twice.
  claim every point: Point { layers(@parts, point) <= 1 }

pub fn Region.new() -> Region { Region {} }

pub fn Region.has(self, point: Point) -> Bool {
  claim result == (layers(@parts, point) == 1)

  @parts.any(part => part.has(point))
}

pub fn Region.area(self) -> Int { @parts.sum(part => part.area()) }

// Returns none if the region is empty.
pub fn Region.bounds(self) -> Rect? {
  var bounds = try @parts.first()
  for part in @parts { bounds = bounds.hull(part) }
  bounds
}

pub fn Region.without(self, hole: Rect) -> Region {
  claim every point: Point { result.has(point) == (@has(point) and not hole.has(point)) }

  var parts = List<Rect>()
  for at, part in @parts {
    invariant every point: Point {
      layers(parts, point) == if hole.has(point) { 0 } else { layers(@parts[..at], point) }
    }

    parts.append(part.minus(hole))
  }

  Region { parts }
}

pub fn Region.plus(self, rect: Rect) -> Region {
  claim every point: Point { result.has(point) == (@has(point) or rect.has(point)) }

  Region { parts: @without(rect).parts + [rect] }
}

test "overlapping rectangles are counted once" {
  region = Region().plus(Rect(0, 0, 10, 10)).plus(Rect(5, 5, 10, 10))
  expect region.area() == 175 and region.bounds() == Rect(0, 0, 15, 15)
  expect region.without(Rect(0, 0, 15, 15)).bounds() is none
}
