// Measures a piece, from one side of it to the other, everywhere across and down, and at each neck.
import ./bands { Way }
import ./geometry { Point, Rect, layers }
import ./layout { Cut }
import ./necks

// The width of a piece at a part that the saw has left narrower than its tile, such as one leg of
// an L. `rect` is that part, and `way` is the way that it's measured, or none for the slant of a
// neck.
pub data Measurement { rect: Rect, way: Way?, width: Int }

// It goes right through the piece, where that's narrower than its tile.
pub spec fn Measurement.goes_through(self, cut: Cut) -> Bool {
  way = @way
    else return necks.is_neck(@rect, cut.shape)
      and @width == necks.width_of(@rect)
      and 0 < @width < min(cut.tile.width(), cut.tile.height())

  bands.spans(@rect, cut.shape.parts, way) and match way {
    :across => @width == @rect.width() and @width < cut.tile.width()
    :down => @width == @rect.height() and @width < cut.tile.height()
  }
}

pub spec fn has_width_at(measurements: [Measurement], point: Point, width: Int) -> Bool {
  any measurement in measurements { measurement.rect.has(point) and measurement.width == width }
}

// Each is a true measurement, and any other that could be taken is among them.
pub spec fn are_measurements_of(measurements: [Measurement], cut: Cut) -> Bool {
  (every measurement in measurements { measurement.goes_through(cut) })
    and every other: Measurement {
      every point: Point {
        if other.goes_through(cut) and other.rect.has(point) {
          has_width_at(measurements, point, other.width)
        }
      }
    }
}

// Returns each stretch from one side of the piece to the other: across, down and at its necks.
pub fn measurements_of(cut: Cut) -> List<Measurement> {
  claim are_measurements_of(result, cut)

  parts = cut.parts()
  var measurements = List<Measurement>()
  add_measurements(edit measurements, cut, bands.runs_across(parts), :across)
  add_measurements(edit measurements, cut, bands.runs_down(parts), :down)
  measurements.append(neck_measurements(cut))
  measurements
}

// Notches that touch at their tips have no tile between them to measure.
fn neck_measurements(cut: Cut) -> List<Measurement> {
  claim every measurement in result { measurement.goes_through(cut) }
  claim every measurement: Measurement {
    if measurement.way is none and measurement.goes_through(cut) { result.has(measurement) }
  }

  necks.necks_of(cut.shape)
    .map(rect => Measurement { rect, way: none, width: necks.width_of(rect) })
    .filter(measurement => 0 < measurement.width < min(cut.tile.width(), cut.tile.height()))
}

fn length_of(rect: Rect, way: Way) -> Int {
  if way is :across { rect.width() } else { rect.height() }
}

fn add_measurements(edit measurements: List<Measurement>, cut: Cut, runs: [Rect], way: Way) {
  proved require bands.are_runs_of(runs, cut.shape.parts, way)

  claim every measurement in old measurements { measurements.has(measurement) }
  claim every measurement in measurements {
    (old measurements).has(measurement) or measurement.goes_through(cut)
  }

  claim every other: Measurement {
    every point: Point {
      if other.way == way and other.goes_through(cut) and other.rect.has(point) {
        has_width_at(measurements, point, other.width)
      }
    }
  }

  for at, rect in runs {
    invariant every run in runs[..at] {
      if length_of(run, way) < length_of(cut.tile, way) {
        any measurement in measurements {
          measurement.rect == run and measurement.width == length_of(run, way)
        }
      }
    }

    width = length_of(rect, way)
    if width < length_of(cut.tile, way) { measurements.push(Measurement { rect, way, width }) }
  }

  prove every run in runs {
    every other: Measurement {
      every point: Point {
        if other.way == way
            and other.goes_through(cut)
            and other.rect.has(point)
            and run.has(point) {
          length_of(run, way) == other.width
        }
      }
    }
  } by {
    bands.spans_agree(run, other.rect, cut.shape.parts, way, point)
  }
}
