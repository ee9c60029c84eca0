// A slow model of slivers, which measures through every square millimeter of a piece.
import ./geometry { Point }
import ./layout { Cut }
import ./room { Shape }
import ./slivers { Verdict }

// Walks from the point both ways until it leaves the piece, and returns the distance.
fn distance_through(cut: Cut, point: Point, dx: Int, dy: Int) -> Int {
  var distance = 1
  for way in [1, -1] {
    var next = Point { x: point.x + way * dx, y: point.y + way * dy }
    while cut.shape.has(next) {
      distance += 1
      next = Point { x: next.x + way * dx, y: next.y + way * dy }
    }
  }

  distance
}

pub fn thin_points(cut: Cut, min_width: Int) -> List<Point> {
  var points = List<Point>()
  for y in cut.bounds.top..cut.bounds.bottom {
    for x in cut.bounds.left..cut.bounds.right {
      point = Point { x, y }
      if not cut.shape.has(point) { continue }
      is_thin = distance_through(cut, point, 1, 0) < min(min_width, cut.tile.width())
        or distance_through(cut, point, 0, 1) < min(min_width, cut.tile.height())
      if is_thin { points.push(point) }
    }
  }

  points
}

fn is_hidden(shapes: [Shape], point: Point) -> Bool {
  shapes.any(drawn => drawn.kind is :tub | :fixture and drawn.rect().has(point))
}

pub fn slow_verdict(cut: Cut, shapes: [Shape], min_width: Int) -> Verdict {
  thin = thin_points(cut, min_width)
  if thin.is_empty() { return :sound }
  if thin.all(point => is_hidden(shapes, point)) { :hidden_sliver } else { :sliver }
}
