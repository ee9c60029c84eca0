// Tapes the distances from the walls to the starting lines, and to the marks that they're snapped
// between.
import ./geometry { Point, Side }
import ./region { Region }
import ./room { Site }

// What the tiler holds the end of his tape against.
pub type Landmark = wall | doorway_edge
pub data Distance { length: Int, landmark: Landmark }

// Whether there's floor so many steps from a square toward that side, and so many to its right or
// below it, whichever is sideways.
spec fn is_floor_at(floor: Region, square: Point, side: Side, ahead: Int, aside: Int) -> Bool {
  (x, y) = match side {
    :left => (square.x - ahead, square.y + aside)
    :right => (square.x + ahead, square.y + aside)
    :top => (square.x + aside, square.y - ahead)
    :bottom => (square.x + aside, square.y + ahead)
  }

  any part in floor.parts { part.left <= x < part.right and part.top <= y < part.bottom }
}

// Whether a wall stands that far aside, in line with that side of a square, with only floor on the
// way to it. A wall has floor on just one side.
spec fn is_wall_at(floor: Region, square: Point, side: Side, aside: Int) -> Bool {
  is_floor_at(floor, square, side, 0, aside) != is_floor_at(floor, square, side, 1, aside)
    and every nearer: Int {
      if 0 <= nearer < aside or aside < nearer <= 0 {
        is_floor_at(floor, square, side, 0, nearer) and is_floor_at(floor, square, side, 1, nearer)
      }
    }
}

spec fn is_in_line_with_wall(floor: Region, square: Point, side: Side) -> Bool {
  opaque

  any aside: Int { is_wall_at(floor, square, side, aside) }
}

// Whether the floor without its doorways, or a doorway at the end of the floor, stops along that
// side of a square.
spec fn is_edge(site: Site, landmark: Landmark, square: Point, side: Side) -> Bool {
  next = square.toward(side, 1)
  match landmark {
    :wall => site.walled_floor.has(square) and not site.walled_floor.has(next)
    :doorway_edge => site.doorways.has(square) and not site.floor.has(next)
  }
}

// Whether there's such a landmark along that side of a square.
spec fn is_landmark(site: Site, landmark: Landmark, square: Point, side: Side) -> Bool {
  is_edge(site, landmark, square, side)
    and (landmark is :doorway_edge or is_in_line_with_wall(site.floor, square, side))
}

// How many steps it is from the crossing's square to the one whose far side is `length` away.
spec fn last_step(side: Side, length: Int) -> Int {
  if side is :left | :top { length } else { length - 1 }
}

// Whether what's named is really there, at that distance, over floor and past no wall's face.
spec fn is_taped(site: Site, from: Point, side: Side, distance: Distance) -> Bool {
  last = last_step(side, distance.length)
  distance.length >= 0
    and is_landmark(site, distance.landmark, from.toward(side, last), side)
    and every step in 0..last {
      site.floor.has(from.toward(side, step))
        and not is_landmark(site, :wall, from.toward(side, step), side)
    }
}

// Measures from the crossing to the first wall's face on one side that the tiler can find. If the
// floor ends while the tape is in a doorway, there's only the doorway's edge to measure to.
pub fn measure(site: Site, crossing: Point, side: Side) -> Distance {
  require site.floor.has(crossing)

  claim is_taped(site, crossing, side, result)

  // The steps start on the square to the right of the crossing and below it.
  behind = if side is :left | :top { 1 } else { 0 }
  var steps = 0
  loop {
    invariant steps >= 0 and site.floor.has(crossing.toward(side, steps))
    invariant every step in 0..steps {
      site.floor.has(crossing.toward(side, step))
        and not is_landmark(site, :wall, crossing.toward(side, step), side)
    }

    (end, landmark) = next_edge(site, crossing, side, steps)
    if landmark is :doorway_edge or is_marked(site.floor, crossing.toward(side, end - 1), side) {
      return Distance { length: end - behind, landmark }
    }

    steps = end
  }
}

// Goes on from `start` steps out, to where the floor ends or the tape would step into a doorway.
fn next_edge(site: Site, crossing: Point, side: Side, start: Int) -> (Int, Landmark) {
  require site.floor.has(crossing.toward(side, start))

  claim result.0 > start
  claim is_edge(site, result.1, crossing.toward(side, result.0 - 1), side)
  claim every step in start..result.0 { site.floor.has(crossing.toward(side, step)) }
  claim every step in start..result.0 - 1 {
    not is_edge(site, :wall, crossing.toward(side, step), side)
  }

  threshold = site.doorways.steps_out(crossing, side, taken: start)
  end = site.walled_floor.steps_out(crossing, side, taken: threshold)
  prove every step in threshold..end { site.walled_floor.has(crossing.toward(side, step)) }
  (end, if end > threshold { :wall } else { :doorway_edge })
}

// Whether the tiler can find the face along that side of a square. Nothing marks it if, at both of
// its ends, the floor ends on both of its sides at once.
fn is_marked(floor: Region, square: Point, side: Side) -> Bool {
  require floor.has(square)

  claim result == is_in_line_with_wall(floor, square, side)
  claim result or floor.has(square.toward(side, 1))

  (near_back, near_forth) = floor_beside(floor, square, side, 0)
  (far_back, far_forth) = floor_beside(floor, square, side, 1)
  near_back != far_back or near_forth != far_forth
}

// How far the floor goes sideways, each way, from so many steps ahead of a square.
fn floor_beside(floor: Region, square: Point, side: Side, ahead: Int) -> (Int, Int) {
  claim result.0 >= 0 and not is_floor_at(floor, square, side, ahead, -result.0)
  claim result.1 >= 0 and not is_floor_at(floor, square, side, ahead, result.1)
  claim every aside: Int {
    if -result.0 < aside <= 0 or 0 <= aside < result.1 {
      is_floor_at(floor, square, side, ahead, aside)
    }
  }

  from = square.toward(side, ahead)
  ways: (Side, Side) = if side is :left | :right { (:top, :bottom) } else { (:left, :right) }
  (floor.steps_out(from, ways.0), floor.steps_out(from, ways.1))
}

const mark_inset = 100

// One of the two points that a line is snapped between. `from_side` is from the left for the line
// that runs down, and from the top for the one that runs across.
pub data ChalkMark { point: Point, from_side: Distance, from_end: Distance }

// The side that a line with this end is measured from.
pub fn side_for(end: Side) -> Side {
  if end is :top | :bottom { :left } else { :top }
}

proof fn step_of_tape(site: Site, from: Point, side: Side, whole: Distance, step: Int) {
  require is_taped(site, from, side, whole) and 0 <= step < last_step(side, whole.length)

  claim site.floor.has(from.toward(side, step))
  claim not is_landmark(site, :wall, from.toward(side, step), side)
}

// A tape that starts part of the way along another starts on the floor, and ends where that does.
proof fn rest_of_tape(site: Site, from: Point, side: Side, whole: Distance, walked: Int) {
  require site.floor.has(from) and is_taped(site, from, side, whole)
  require walked == 0 or 0 < walked < last_step(side, whole.length)

  spec start = from.toward(side, walked)
  claim site.floor.has(start)
  claim is_taped(site, start, side, Distance { ..whole, length: whole.length - walked })

  prove every step in 0..last_step(side, whole.length) - walked {
    site.floor.has(start.toward(side, step))
      and not is_landmark(site, :wall, start.toward(side, step), side)
  } by {
    step_of_tape(site, from, side, whole, walked + step)
  }
}

// Returns the mark near one end of a starting line.
pub fn chalk_mark(site: Site, crossing: Point, end: Side) -> ChalkMark {
  require site.floor.has(crossing)

  // It's on the line, and on the floor.
  claim if end is :top | :bottom {
    result.point.x == crossing.x
  } else {
    result.point.y == crossing.y
  }

  claim site.floor.has(result.point)

  // It's 100 in from where the crossing's distance stops, unless the crossing is nearer than that.
  spec length = measure(site, crossing, end).length
  claim result.point == crossing.toward(end, max(length - 100, 0))
  claim result.from_end.length == min(length, 100)

  // A tape from the mark finds what's named, both ways.
  claim is_taped(site, result.point, end, result.from_end)
  claim is_taped(
    site,
    result.point,
    if end is :top | :bottom { :left } else { :top },
    result.from_side,
  )

  to_end = measure(site, crossing, end)
  from_end = Distance { ..to_end, length: min(to_end.length, mark_inset) }
  walked = to_end.length - from_end.length
  point = crossing.toward(end, walked)

  proof rest_of_tape(site, crossing, end, to_end, walked)

  // The wall that's beside the crossing may not reach this far, so the tape starts at the mark.
  ChalkMark { point, from_side: measure(site, point, side_for(end)), from_end }
}
