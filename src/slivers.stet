// Finds the cuts that are too thin, and which of those would show.
import ./bands { Way }
import ./geometry { Point, layers }
import ./layout { Cut }
import ./region { Region }
import ./widths { Strip }

pub type Verdict = sound | hidden_sliver | sliver

// `narrowest` is the narrowest strip that shows, if any does.
pub data Score { slivers: Int, hidden_slivers: Int, narrowest: Int? }

// Some measurement through the piece is under this width.
pub spec fn is_thin(cut: Cut, width: Int) -> Bool {
  any strip: Strip { strip.measures(cut) and strip.width < width }
}

// One of those measurements passes over a point that no fixture hides.
pub spec fn looks_thin(cut: Cut, fixtures: Region, width: Int) -> Bool {
  any strip: Strip {
    strip.measures(cut) and strip.width < width and shows(strip, fixtures)
  }
}

spec fn shows(strip: Strip, fixtures: Region) -> Bool {
  any point: Point { strip.rect.has(point) and not fixtures.has(point) }
}

spec fn is_narrower(strips: [Strip], than: Int) -> Bool {
  any strip in strips { strip.width < than }
}

spec fn shows_narrower(strips: [Strip], fixtures: Region, than: Int) -> Bool {
  any strip in strips { strip.width < than and shows(strip, fixtures) }
}

proof fn strips_decide(strips: [Strip], cut: Cut, fixtures: Region) {
  require widths.are_strips_of(strips, cut)

  claim every width: Int { is_narrower(strips, width) == is_thin(cut, width) }
  claim every width: Int {
    shows_narrower(strips, fixtures, width) == looks_thin(cut, fixtures, width)
  }

  prove every other: Strip {
    if other.measures(cut) {
      any strip in strips { strip.width == other.width }
    }
  } by {
    corner = Point { x: other.rect.left, y: other.rect.top }
    prove other.rect.has(corner)
    prove layers(cut.shape.parts, corner) > 0
    prove widths.has_width_at(strips, corner, other.width)
  }
}

pub spec fn Verdict.is_right_for(self, cut: Cut, fixtures: Region, min_width: Int) -> Bool {
  (self is not :sound) == is_thin(cut, min_width)
    and (self is :sliver) == looks_thin(cut, fixtures, min_width)
}

pub fn verdict_of(cut: Cut, fixtures: Region, min_width: Int) -> Verdict {
  claim result.is_right_for(cut, fixtures, min_width)

  strips = widths.strips_of(cut)
  proof strips_decide(strips, cut, fixtures)
  judge(strips, fixtures, min_width)
}

fn judge(strips: [Strip], fixtures: Region, min_width: Int) -> Verdict {
  claim (result is :sound) == not is_narrower(strips, min_width)
  claim (result is :sliver) == shows_narrower(strips, fixtures, min_width)

  if strips.all(strip => strip.width >= min_width) { return :sound }
  for strip in strips {
    if strip.width < min_width and not fixtures.covers(strip.rect) { return :sliver }
  }

  :hidden_sliver
}

pub spec fn is_under(narrowest: Int?, width: Int) -> Bool {
  narrowest is some(least) and least < width
}

// With `only`, this leaves out the strips that are narrow the other way.
pub fn score(cuts: [Cut], fixtures: Region, min_width: Int, only: Way? = none) -> Score {
  claim if only is none {
    result.slivers == cuts.count(cut => looks_thin(cut, fixtures, min_width))
  }

  claim if only is none {
    result.hidden_slivers
      == cuts.count(cut => is_thin(cut, min_width) and not looks_thin(cut, fixtures, min_width))
  }

  claim if only is none {
    every width: Int {
      is_under(result.narrowest, width) == any cut in cuts { looks_thin(cut, fixtures, width) }
    }
  }

  var total = Score { slivers: 0, hidden_slivers: 0, narrowest: none }
  for at, cut in cuts {
    invariant if only is none {
      every width: Int {
        is_under(total.narrowest, width)
          == any done in cuts[..at] { looks_thin(done, fixtures, width) }
      }
    }

    var strips = widths.strips_of(cut)
    proof strips_decide(strips, cut, fixtures)
    if only is some(way) { strips.retain(strip => strip.way == way) }
    match judge(strips, fixtures, min_width) {
      :sound => {}
      :hidden_sliver => total.hidden_slivers += 1
      :sliver => total.slivers += 1
    }

    total.narrowest = narrowest_showing(strips, fixtures, total.narrowest)
  }

  total
}

// Returns the least of `so_far` and the widths of the strips that show.
fn narrowest_showing(strips: [Strip], fixtures: Region, so_far: Int?) -> Int? {
  claim every width: Int {
    is_under(result, width) == (is_under(so_far, width) or shows_narrower(strips, fixtures, width))
  }

  var narrowest = so_far
  for strip in strips {
    is_narrowest = strip.width < (narrowest else Int.max_value())
    if is_narrowest and not fixtures.covers(strip.rect) { narrowest = strip.width }
  }

  narrowest
}
