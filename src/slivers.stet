// Finds the cuts that are too thin, and which of those would show.
import ./bands { Way }
import ./geometry { Point, layers }
import ./layout { Cut }
import ./region { Region }
import ./widths { Measurement }

pub type Verdict = sound | hidden_sliver | sliver

// `narrowest` is the least width that shows, if any does.
pub data Score { slivers: Int, hidden_slivers: Int, narrowest: Int? }

// Some measurement through the piece is under this width.
pub spec fn is_thin(cut: Cut, width: Int) -> Bool {
  any measurement: Measurement { measurement.goes_through(cut) and measurement.width < width }
}

// One of those measurements passes over a point that no fixture hides.
pub spec fn looks_thin(cut: Cut, fixtures: Region, width: Int) -> Bool {
  any measurement: Measurement {
    measurement.goes_through(cut) and measurement.width < width and shows(measurement, fixtures)
  }
}

spec fn shows(measurement: Measurement, fixtures: Region) -> Bool {
  any point: Point { measurement.rect.has(point) and not fixtures.has(point) }
}

spec fn is_narrower(measurements: [Measurement], than: Int) -> Bool {
  any measurement in measurements { measurement.width < than }
}

spec fn shows_narrower(measurements: [Measurement], fixtures: Region, than: Int) -> Bool {
  any measurement in measurements { measurement.width < than and shows(measurement, fixtures) }
}

proof fn measurements_decide(measurements: [Measurement], cut: Cut, fixtures: Region) {
  require widths.are_measurements_of(measurements, cut)

  claim every width: Int { is_narrower(measurements, width) == is_thin(cut, width) }
  claim every width: Int {
    shows_narrower(measurements, fixtures, width) == looks_thin(cut, fixtures, width)
  }

  prove every other: Measurement {
    if other.goes_through(cut) {
      any measurement in measurements { measurement.width == other.width }
    }
  } by {
    corner = Point { x: other.rect.left, y: other.rect.top }
    prove other.rect.has(corner)
    prove layers(cut.shape.parts, corner) > 0
    prove widths.has_width_at(measurements, corner, other.width)
  }
}

pub spec fn Verdict.is_right_for(self, cut: Cut, fixtures: Region, min_width: Int) -> Bool {
  (self is not :sound) == is_thin(cut, min_width)
    and (self is :sliver) == looks_thin(cut, fixtures, min_width)
}

pub fn verdict_of(cut: Cut, fixtures: Region, min_width: Int) -> Verdict {
  claim result.is_right_for(cut, fixtures, min_width)

  measurements = widths.measurements_of(cut)
  proof measurements_decide(measurements, cut, fixtures)
  judge(measurements, fixtures, min_width)
}

fn judge(measurements: [Measurement], fixtures: Region, min_width: Int) -> Verdict {
  claim (result is :sound) == not is_narrower(measurements, min_width)
  claim (result is :sliver) == shows_narrower(measurements, fixtures, min_width)

  if measurements.all(measurement => measurement.width >= min_width) { return :sound }
  for measurement in measurements {
    if measurement.width < min_width and not fixtures.covers(measurement.rect) { return :sliver }
  }

  :hidden_sliver
}

pub spec fn is_under(narrowest: Int?, width: Int) -> Bool {
  narrowest is some(least) and least < width
}

// With `only`, this leaves out the measurements that are taken the other way.
pub fn score(cuts: [Cut], fixtures: Region, min_width: Int, only: Way? = none) -> Score {
  claim if only is none {
    result.slivers == cuts.count(cut => looks_thin(cut, fixtures, min_width))
  }

  claim if only is none {
    result.hidden_slivers
      == cuts.count(cut => is_thin(cut, min_width) and not looks_thin(cut, fixtures, min_width))
  }

  claim if only is none {
    every width: Int {
      is_under(result.narrowest, width) == any cut in cuts { looks_thin(cut, fixtures, width) }
    }
  }

  var total = Score { slivers: 0, hidden_slivers: 0, narrowest: none }
  for at, cut in cuts {
    invariant if only is none {
      every width: Int {
        is_under(total.narrowest, width)
          == any done in cuts[..at] { looks_thin(done, fixtures, width) }
      }
    }

    var measurements = widths.measurements_of(cut)
    proof measurements_decide(measurements, cut, fixtures)
    if only is some(way) { measurements.retain(measurement => measurement.way == way) }
    match judge(measurements, fixtures, min_width) {
      :sound => {}
      :hidden_sliver => total.hidden_slivers += 1
      :sliver => total.slivers += 1
    }

    total.narrowest = narrowest_showing(measurements, fixtures, total.narrowest)
  }

  total
}

// Returns the least of `so_far` and the widths of the measurements that show.
fn narrowest_showing(measurements: [Measurement], fixtures: Region, so_far: Int?) -> Int? {
  claim every width: Int {
    is_under(result, width)
      == (is_under(so_far, width) or shows_narrower(measurements, fixtures, width))
  }

  var narrowest = so_far
  for measurement in measurements {
    is_narrowest = measurement.width < (narrowest else Int.max_value())
    if is_narrowest and not fixtures.covers(measurement.rect) { narrowest = measurement.width }
  }

  narrowest
}
