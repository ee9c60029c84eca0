// A slow model of slivers, which measures through every square millimeter of a piece.
import ./geometry { Point, Rect }
import ./layout { Cut }
import ./room { Shape }
import ./slivers { Verdict }

// Walks from the point both ways until it leaves the piece, and returns the distance.
fn distance_through(cut: Cut, point: Point, dx: Int, dy: Int) -> Int {
  var distance = 1
  for way in [1, -1] {
    var next = Point { x: point.x + way * dx, y: point.y + way * dy }
    while cut.shape.has(next) {
      distance += 1
      next = Point { x: next.x + way * dx, y: next.y + way * dy }
    }
  }

  distance
}

fn points_in(rect: Rect) -> List<Point> {
  var points = List<Point>()
  for y in rect.top..rect.bottom {
    for x in rect.left..rect.right { points.push(Point { x, y }) }
  }

  points
}

// The tip of a notch is off the piece, and has the piece beside it both across and down.
fn is_tip(cut: Cut, point: Point) -> Bool {
  not cut.shape.has(point)
    and (cut.shape.has(point.toward(:left, 1)) or cut.shape.has(point.toward(:right, 1)))
    and (cut.shape.has(point.toward(:top, 1)) or cut.shape.has(point.toward(:bottom, 1)))
}

// Returns the points from one tip to another that's too close, where only tile lies between them.
fn pinched_points(cut: Cut, min_width: Int) -> List<Point> {
  limit = min(min_width, min(cut.tile.width(), cut.tile.height()))
  tips = points_in(cut.bounds).filter(point => is_tip(cut, point))
  var points = List<Point>()
  for a in tips {
    for b in tips.filter(tip => tip.x != a.x and tip.y > a.y) {
      width_squared = ((b.x - a.x).abs() - 1).pow(2) + (b.y - a.y - 1).pow(2)
      if not (0 < width_squared < limit * limit) { continue }
      between = points_in(Rect(a.x, a.y, 1, 1).hull(Rect(b.x, b.y, 1, 1)))
      if between.count(point => not cut.shape.has(point)) == 2 { points.append(between) }
    }
  }

  points
}

pub fn thin_points(cut: Cut, min_width: Int) -> List<Point> {
  var points = pinched_points(cut, min_width)
  for point in points_in(cut.bounds) {
    if not cut.shape.has(point) { continue }
    is_thin = distance_through(cut, point, 1, 0) < min(min_width, cut.tile.width())
      or distance_through(cut, point, 0, 1) < min(min_width, cut.tile.height())
    if is_thin { points.push(point) }
  }

  points
}

fn is_hidden(shapes: [Shape], point: Point) -> Bool {
  shapes.any(drawn => drawn.kind is :tub | :fixture and drawn.rect().has(point))
}

pub fn slow_verdict(cut: Cut, shapes: [Shape], min_width: Int) -> Verdict {
  thin = thin_points(cut, min_width)
  if thin.is_empty() { return :sound }
  if thin.all(point => is_hidden(shapes, point)) { :hidden_sliver } else { :sliver }
}
