// Divides an area into rectangles that each reach from one side of it to the other.
import ./geometry { Mm, Point, Rect, layers }

pub type Way = across | down

// The rectangle lies on the parts, and reaches from one side of them to the other.
pub spec fn spans(rect: Rect, parts: [Rect], way: Way) -> Bool {
  every point: Point {
    is_in_line = if way is :across {
      rect.top <= point.y < rect.bottom
    } else {
      rect.left <= point.x < rect.right
    }

    if rect.has(point) {
      layers(parts, point) > 0
    } else if rect.is_beside(point) and is_in_line {
      layers(parts, point) == 0
    }
  }
}

pub proof fn spans_agree(a: Rect, b: Rect, parts: [Rect], way: Way, point: Point) {
  require spans(a, parts, way) and spans(b, parts, way) and a.has(point) and b.has(point)

  claim if way is :across { a.width() == b.width() } else { a.height() == b.height() }

  spans_no_less(a, b, parts, way, point)
  spans_no_less(b, a, parts, way, point)
}

proof fn spans_no_less(a: Rect, b: Rect, parts: [Rect], way: Way, point: Point) {
  require spans(a, parts, way) and spans(b, parts, way) and a.has(point) and b.has(point)

  claim if way is :across {
    a.left <= b.left and b.right <= a.right
  } else {
    a.top <= b.top and b.bottom <= a.bottom
  }

  if way is :across {
    if b.left < a.left { prove layers(parts, Point { ..point, x: a.left - 1 }) == 0 }

    prove layers(parts, Point { ..point, x: a.right }) == 0
  } else {
    if b.top < a.top { prove layers(parts, Point { ..point, y: a.top - 1 }) == 0 }

    prove layers(parts, Point { ..point, y: a.bottom }) == 0
  }
}

pub spec fn are_runs_of(runs: [Rect], parts: [Rect], way: Way) -> Bool {
  (every run in runs { spans(run, parts, way) }) and every point: Point {
    if layers(parts, point) > 0 { layers(runs, point) > 0 }
  }
}

spec fn never_overlap(parts: [Rect]) -> Bool {
  every point: Point { layers(parts, point) <= 1 }
}

pub fn runs_down(parts: [Rect]) -> List<Rect> {
  proved require never_overlap(parts)

  claim are_runs_of(result, parts, :down)

  if parts.size == 1 { return copy parts }

  transposed(runs_across(transposed(parts)))
}

fn transposed(rects: [Rect]) -> List<Rect> {
  claim result == rects.map(rect => rect.transposed())
  claim every point: Point {
    layers(result, point) == layers(rects, Point { x: point.y, y: point.x })
  }

  claim every point: Point {
    layers(rects, point) == layers(result, Point { x: point.y, y: point.x })
  }

  rects.map(rect => rect.transposed())
}

// Divides the same area again, into rectangles that each reach as far left and right as it does.
pub fn runs_across(parts: [Rect]) -> List<Rect> {
  proved require never_overlap(parts)

  claim are_runs_of(result, parts, :across)
  claim every point: Point { layers(result, point) == layers(parts, point) }

  if parts.size == 1 { return copy parts }

  from_left = parts.sorted_by(part => part.left)
  prove every point: Point { layers(from_left, point) == layers(parts, point) }

  levels = levels_of(from_left)
  var runs = List<Rect>()
  for at in 1..levels.size {
    invariant every run in runs { spans(run, from_left, :across) }
    invariant every point: Point {
      is_done = levels.size > 0 and point.y < levels[at - 1]
      layers(runs, point) == if is_done { layers(from_left, point) } else { 0 }
    }

    runs.append(runs_in_band(from_left, levels[at - 1], levels[at]))
  }

  runs
}

// Returns each y at which a part starts or ends, from the top down.
fn levels_of(parts: [Rect]) -> List<Mm> {
  claim every part in parts { result.has(part.top) and result.has(part.bottom) }
  claim every j in 0..result.size {
    every i in 0..j { result[i] < result[j] }
  }

  var levels = (parts.map(part => part.top) + parts.map(part => part.bottom)).sorted()
  levels.dedup()
  levels
}

// Joins the parts that lie side by side in a band, where none of them starts or ends.
fn runs_in_band(from_left: [Rect], top: Mm, bottom: Mm) -> List<Rect> {
  proved require top < bottom and never_overlap(from_left)
  proved require every part in from_left {
    not (top < part.top < bottom) and not (top < part.bottom < bottom)
  }

  proved require every j in 0..from_left.size {
    every i in 0..j { from_left[i].left <= from_left[j].left }
  }

  claim every run in result { spans(run, from_left, :across) }
  claim every point: Point {
    layers(result, point) == if top <= point.y < bottom { layers(from_left, point) } else { 0 }
  }

  var runs = List<Rect>()
  for at, part in from_left {
    invariant every run in runs { run.top == top and run.bottom == bottom }
    invariant every run in runs {
      every j in at..from_left.size { run.left <= from_left[j].left }
    }

    invariant every j in 0..runs.size {
      every i in 0..j { runs[i].right < runs[j].left }
    }

    invariant every point: Point {
      if top <= point.y < bottom { layers(runs, point) == layers(from_left[..at], point) }
    }

    if not (part.top <= top < part.bottom) { continue }
    spec corner = Point { x: part.left, y: top }
    prove part.has(corner) and layers(from_left[..at + 1], corner) <= layers(from_left, corner)
    prove layers(runs, corner) == 0
    prove every run in runs { run.right <= part.left }
    if runs.last() is some(run) and run.right == part.left {
      runs[runs.size - 1] = Rect { ..run, right: part.right }
    } else {
      runs.push(Rect { ..part, top, bottom })
    }
  }

  runs
}
