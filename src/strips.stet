// Finds room for the strips in the floor's picture. A strip is often far thinner than a character,
// but it has to show, and to leave what's already drawn in sight.
import ./geometry { Rect, Side }
import ./grid { Grid, Spot }
import ./job { Job }
import ./palette { gap_mark, gap_style }
import ./places { Place }
import ./region { Region }

pub fn draw_strips(edit grid: Grid, job: Job) {
  floor = job.site.floor
  for shape in job.plan.shapes {
    if shape.kind is not :strip { continue }
    for part in floor.within(shape.rect()).without_seams().parts {
      for place in places_for_strip(grid, floor, part) {
        grid.paint_at(place, spot => spot = Spot { mark: gap_mark, style: gap_style })
      }
    }
  }
}

// A number may interrupt a strip. If no room is left for any of it, it gets the nearest character
// that's free.
fn places_for_strip(grid: Grid, floor: Region, strip: Rect) -> List<Place> {
  own = grid.view.places_in(grid.view.inside(strip))
  places = own
    .filter_map(place => step_aside(grid, floor, strip, place))
    .filter(place => is_free(grid, place))
  if own.is_empty() or not places.is_empty() { return places }

  middle = own[own.size / 2]
  free = grid.view.places_in(grid.view.all()).filter(place => is_free(grid, place))
  nearest = free.min_by(
    place => (place.steps_to(middle), not floor.has(grid.view.middle_of(place)))
  ) else return []

  [nearest]
}

// Where a thin strip's character is taken, it moves sideways over the floor, and if it can, to the
// side that it's really on.
fn step_aside(grid: Grid, floor: Region, strip: Rect, place: Place) -> Place? {
  spot = try grid.spot_at(place)
  if not is_taken(spot) { return place }

  inside = grid.view.inside(strip)
  middle = strip.middle()
  subject = spot.subject else middle
  var sides = List<Side>()
  if inside.columns() == 1 {
    sides.extend(if middle.x < subject.x { [:left, :right] } else { [:right, :left] })
  }

  if inside.rows() == 1 {
    sides.extend(if middle.y < subject.y { [:top, :bottom] } else { [:bottom, :top] })
  }

  for side in sides {
    for steps in 1..=2 {
      next = place.toward(side, steps)
      if not floor.has(grid.view.middle_of(next)) { break }
      if grid.spot_at(next) is some(other) and not is_taken(other) { return next }
    }
  }

  none
}

// A strip mustn't cover a wall, a starting line or a sliver.
fn is_taken(spot: Spot) -> Bool { spot.subject is not none or spot.arms.has(:wall) }

fn is_free(grid: Grid, place: Place) -> Bool {
  grid.spot_at(place) is some(spot) and not is_taken(spot) and not spot.is_label
}
