// Any shape with square corners, such as a floor or a notched piece of tile.
import ./bands
import ./geometry { Point, Rect, Side, layers }

pub type Region { pub readonly parts: List<Rect> = [] }
  // The parts never overlap, so nothing is counted twice.
  claim every point: Point { layers(@parts, point) <= 1 }

pub fn Region.new() -> Region { Region {} }

pub fn Region.has(self, point: Point) -> Bool {
  claim result == (layers(@parts, point) == 1)

  @parts.any(part => part.has(point))
}

pub fn Region.area(self) -> Int { @parts.sum(part => part.area()) }

pub fn Region.area_in(self, rect: Rect) -> Int {
  @parts.sum(part => if part.intersection(rect) is some(common) { common.area() } else { 0 })
}

// All of the region is in the rectangle, and it reaches each of the four sides.
pub spec fn Region.just_fits(self, rect: Rect) -> Bool {
  (every point: Point {
    if @has(point) { rect.has(point) }
  })
    and (any part in @parts { part.left == rect.left })
    and (any part in @parts { part.top == rect.top })
    and (any part in @parts { part.right == rect.right })
    and any part in @parts { part.bottom == rect.bottom }
}

pub fn Region.bounds(self) -> Rect? {
  claim if result is some(rect) { @just_fits(rect) } else { @parts.is_empty() }

  var bounds = try @parts.first()
  for part in @parts { bounds = bounds.hull(part) }
  bounds
}

pub fn Region.without(self, hole: Rect) -> Region {
  claim every point: Point { result.has(point) == (@has(point) and not hole.has(point)) }

  var parts = List<Rect>()
  for at, part in @parts {
    invariant every point: Point {
      layers(parts, point) == if hole.has(point) { 0 } else { layers(@parts[..at], point) }
    }

    parts.append(part.minus(hole))
  }

  Region { parts }
}

pub fn Region.plus(self, rect: Rect) -> Region {
  claim every point: Point { result.has(point) == (@has(point) or rect.has(point)) }

  Region { parts: @without(rect).parts + [rect] }
}

pub fn Region.within(self, rect: Rect) -> Region {
  claim every point: Point { result.has(point) == (@has(point) and rect.has(point)) }

  var parts = List<Rect>()
  for at, part in @parts {
    invariant every point: Point {
      layers(parts, point) == if rect.has(point) { layers(@parts[..at], point) } else { 0 }
    }

    if part.intersection(rect) is some(common) { parts.push(common) }
  }

  Region { parts }
}

pub fn Region.minus(self, other: Region) -> Region {
  claim every point: Point { result.has(point) == (@has(point) and not other.has(point)) }

  var rest = copy self
  for part in other.parts { rest = rest.without(part) }

  rest
}

// Returns all of the rectangle that isn't in the region.
pub fn Region.missing_from(self, rect: Rect) -> Region {
  claim every point: Point { result.has(point) == (rect.has(point) and not @has(point)) }

  Region().plus(rect).minus(self)
}

pub fn Region.covers(self, rect: Rect) -> Bool {
  claim result == every point: Point {
    if rect.has(point) { @has(point) }
  }

  rest = @missing_from(rect)
  uncovered = rest.parts.first() else return true
  prove rest.has(Point { x: uncovered.left, y: uncovered.top })
  false
}

// How many steps it takes to get out of the region in a straight line, or 0 from outside it. To
// go on from further along that line, pass the steps that are already `taken`, which still count.
pub fn Region.steps_out(self, from: Point, side: Side, taken: Int = 0) -> Int {
  claim result >= taken and not @has(from.toward(side, result))
  claim every step in taken..result { @has(from.toward(side, step)) }

  var steps = taken
  loop {
    point = from.toward(side, steps)
    part = @parts.first_where(part => part.has(point)) else return steps
    steps += part.steps_out(point, side)
  }
}

// The segments are all outside the region, and any step out of it lands on one.
pub spec fn Region.is_ringed_by(self, segments: [Rect]) -> Bool {
  every point: Point {
    if @has(point) {
      layers(segments, point) == 0
    } else if any part in @parts { part.is_beside(point) } {
      layers(segments, point) > 0
    }
  }
}

// Returns the segments, a millimeter thick, that lie just outside the region.
pub fn Region.rim(self) -> List<Rect> {
  claim @is_ringed_by(result)

  var segments = List<Rect>()
  for part in @parts { segments.append(@rim_beside(part)) }

  segments
}

fn Region.rim_beside(self, part: Rect) -> List<Rect> {
  claim every point: Point {
    (layers(result, point) > 0) == (not @has(point) and part.is_beside(point))
  }

  sides = [
    Rect(part.left, part.top - 1, part.width(), 1),
    Rect(part.left, part.bottom, part.width(), 1),
    Rect(part.left - 1, part.top, 1, part.height()),
    Rect(part.right, part.top, 1, part.height()),
  ]
  sides.flat_map(side => @missing_from(side).parts)
}

// A rectangle that's partly in a region and partly out of it has to cross its rim.
pub proof fn crosses_rim(region: Region, rim: [Rect], rect: Rect, inside: Point, outside: Point) {
  require region.is_ringed_by(rim)
  require rect.has(inside) and region.has(inside)
  require rect.has(outside) and not region.has(outside)
  decreases (inside.x - outside.x).abs() + (inside.y - outside.y).abs()

  claim any segment in rim { rect.overlaps(segment) }

  next = if inside.x != outside.x {
    Point { ..inside, x: inside.x + (outside.x - inside.x).sign() }
  } else {
    Point { ..inside, y: inside.y + (outside.y - inside.y).sign() }
  }

  if region.has(next) {
    crosses_rim(region, rim, rect, next, outside)
  } else {
    // On a walk from one point to the other, the first step out of the region is onto its rim.
    prove any segment in rim { segment.has(next) }
  }
}

// Takes a margin off along every edge. Corners stay square.
pub fn Region.shrunk(self, margin: Size) -> Region {
  claim every point: Point {
    result.has(point) == every other: Point {
      if point.is_near(other, margin) { @has(other) }
    }
  }

  if margin == 0 { return self }
  bounds = @bounds() else return self
  outside = @missing_from(bounds.grown(margin)).without_seams()
  @clear_of(outside, margin)
}

fn Region.clear_of(self, others: Region, margin: Size) -> Region {
  claim every point: Point {
    result.has(point)
      == (@has(point)
        and not any other: Point { point.is_near(other, margin) and others.has(other) })
  }

  var rest = copy self
  for at, part in others.parts {
    invariant every point: Point {
      rest.has(point)
        == (@has(point) and not any other: Point {
          point.is_near(other, margin) and layers(others.parts[..at], other) > 0
        })
    }

    rest = rest.without(part.grown(margin))
  }

  rest
}

// Divides the region again, into few parts, in reading order. They're the same however it was put
// together.
pub fn Region.without_seams(self) -> Region {
  claim every point: Point { result.has(point) == @has(point) }

  runs = bands.runs_across(@parts)
  var parts = List<Rect>()
  for done, run in runs {
    invariant every point: Point { layers(parts, point) == layers(runs[..done], point) }

    above = parts.find_last_where(
      part => part.bottom == run.top and part.left == run.left and part.right == run.right
    )
    if above is some(at) { parts[at] = parts[at].hull(run) } else { parts.push(run) }
  }

  Region { parts }
}

// Splits the region into the pieces that hold together.
pub fn Region.pieces(self) -> List<Region> {
  claim every point: Point { result.count(piece => piece.has(point)) == Int(@has(point)) }

  var pieces = List<Region>(), loose = copy @parts
  while not loose.is_empty() {
    invariant every point: Point {
      pieces.count(piece => piece.has(point)) + layers(loose, point) == layers(@parts, point)
    }

    pieces.push(Region { parts: remove_joined(edit loose) })
  }

  pieces
}

// Removes and returns the last rectangle, and all that are joined to it.
fn remove_joined(edit loose: List<Rect>) -> List<Rect> {
  claim every point: Point {
    layers(result, point) + layers(loose, point) == layers(old loose, point)
  }

  var joined: List<Rect> = [loose.pop() else return []]
  while loose.find_where(rect => joined.any(part => part.adjoins(rect))) is some(at) {
    joined.push(loose.remove(at))
  }

  joined
}

test "overlapping rectangles are counted once" {
  region = Region().plus(Rect(0, 0, 10, 10)).plus(Rect(5, 5, 10, 10))
  expect region.area() == 175 and region.bounds() == Rect(0, 0, 15, 15)
  expect region.without(Rect(0, 0, 15, 15)).bounds() is none
}
