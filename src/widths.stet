// Measures a piece, from one side of it to the other, everywhere across and down, and at each neck.
import ./bands { Way }
import ./geometry { Point, Rect, layers }
import ./layout { Cut }
import ./necks

// A part of a piece that the saw has left narrower than its tile, such as one leg of an L.
// `way` is the way that its width is measured, or none for the slant of a neck.
pub data Strip { rect: Rect, way: Way?, width: Int }

// The strip goes right through the piece, where that's narrower than its tile.
pub spec fn Strip.measures(self, cut: Cut) -> Bool {
  way = @way
    else return necks.is_neck(@rect, cut.shape)
      and @width == necks.width_of(@rect)
      and 0 < @width < min(cut.tile.width(), cut.tile.height())

  bands.spans(@rect, cut.shape.parts, way) and match way {
    :across => @width == @rect.width() and @width < cut.tile.width()
    :down => @width == @rect.height() and @width < cut.tile.height()
  }
}

pub spec fn has_width_at(strips: [Strip], point: Point, width: Int) -> Bool {
  any strip in strips { strip.rect.has(point) and strip.width == width }
}

// Each is a true measurement, and any other that could be taken is among them.
pub spec fn are_strips_of(strips: [Strip], cut: Cut) -> Bool {
  (every strip in strips { strip.measures(cut) }) and every other: Strip {
    every point: Point {
      if other.measures(cut) and other.rect.has(point) { has_width_at(strips, point, other.width) }
    }
  }
}

// Returns each stretch from one side of the piece to the other: across, down and at its necks.
pub fn strips_of(cut: Cut) -> List<Strip> {
  claim are_strips_of(result, cut)

  parts = cut.parts()
  var strips = List<Strip>()
  add_strips(edit strips, cut, bands.runs_across(parts), :across)
  add_strips(edit strips, cut, bands.runs_down(parts), :down)
  strips.append(neck_strips(cut))
  strips
}

// Notches that touch at their tips have no tile between them to measure.
fn neck_strips(cut: Cut) -> List<Strip> {
  claim every strip in result { strip.measures(cut) }
  claim every strip: Strip {
    if strip.way is none and strip.measures(cut) { result.has(strip) }
  }

  necks.necks_of(cut.shape)
    .map(rect => Strip { rect, way: none, width: necks.width_of(rect) })
    .filter(strip => 0 < strip.width < min(cut.tile.width(), cut.tile.height()))
}

fn length_of(rect: Rect, way: Way) -> Int {
  if way is :across { rect.width() } else { rect.height() }
}

fn add_strips(edit strips: List<Strip>, cut: Cut, runs: [Rect], way: Way) {
  proved require bands.are_runs_of(runs, cut.shape.parts, way)

  claim every strip in old strips { strips.has(strip) }
  claim every strip in strips { (old strips).has(strip) or strip.measures(cut) }
  claim every other: Strip {
    every point: Point {
      if other.way == way and other.measures(cut) and other.rect.has(point) {
        has_width_at(strips, point, other.width)
      }
    }
  }

  for at, rect in runs {
    invariant every run in runs[..at] {
      if length_of(run, way) < length_of(cut.tile, way) {
        any strip in strips { strip.rect == run and strip.width == length_of(run, way) }
      }
    }

    width = length_of(rect, way)
    if width < length_of(cut.tile, way) { strips.push(Strip { rect, way, width }) }
  }

  prove every run in runs {
    every other: Strip {
      every point: Point {
        if other.way == way and other.measures(cut) and other.rect.has(point) and run.has(point) {
          length_of(run, way) == other.width
        }
      }
    }
  } by {
    bands.spans_agree(run, other.rect, cut.shape.parts, way, point)
  }
}
