// A slow model of a small room's floor and its gaps, which looks at every square millimeter.
import ./geometry { Point, Side }
import ./plan { Plan }
import ./room { Shape }
import ./samples { high, low }

pub fn is_drawn_as_floor(shapes: [Shape], x: Int, y: Int) -> Bool {
  var is_floor = false
  for drawn in shapes {
    if 0 <= x - drawn.left < drawn.width and 0 <= y - drawn.top < drawn.depth {
      if drawn.kind is :room | :alcove | :doorway { is_floor = true }
      if drawn.kind is :wall { is_floor = false }
    }
  }

  is_floor
}

// Returns each square millimeter of a small room's floor, in reading order.
pub fn floor_points(shapes: [Shape]) -> List<Point> {
  var points = List<Point>()
  for y in low..high {
    for x in low..high {
      if is_drawn_as_floor(shapes, x, y) { points.push(Point { x, y }) }
    }
  }

  points
}

// Returns those that aren't gap. They have only floor as far as the gap reaches across, and so do
// all that are within its reach above and below them. And no strip is over them.
pub fn tiled_points(plan: Plan) -> Set<Point> {
  steps = List.filled_by(2 * plan.wall_gap + 1, at => at - plan.wall_gap)
  var points = Set.of(floor_points(plan.shapes))
  for side in [Side.right, Side.bottom] {
    kept = points.keys().filter(point => steps.all(step => points.has(point.toward(side, step))))
    points = Set.of(kept)
  }

  strips = plan.shapes.filter(drawn => drawn.kind is :strip)
  points.retain(point => not strips.any(strip => strip.rect().has(point)))
  points
}
