// Finds the cuts that are too thin, and which of those would show.
import ./geometry { Point, Rect }
import ./layout { Cut }
import ./region { Region }

pub type Way = across | down

// A part of a piece that the saw has left narrower than its tile, such as one leg of an L.
// `way` is the way that its width is measured.
pub data Strip { rect: Rect, way: Way, width: Int }

pub type Verdict = sound | hidden_sliver | sliver

// `narrowest` is the narrowest strip that shows, if any does.
pub data Score { slivers: Int, hidden_slivers: Int, narrowest: Int? }

// Returns each stretch from one side of the piece to the other, both across and down.
pub fn strips_of(cut: Cut) -> List<Strip> {
  parts = cut.parts()
  var strips = List<Strip>()
  for rect in runs_across(parts) {
    if rect.width() < cut.tile.width() {
      strips.push(Strip { rect, way: :across, width: rect.width() })
    }
  }

  for run in runs_across(parts.map(part => part.transposed())) {
    rect = run.transposed()
    if rect.height() < cut.tile.height() {
      strips.push(Strip { rect, way: :down, width: rect.height() })
    }
  }

  strips
}

// Divides the same area again, into rectangles that each reach as far left and right as it does.
fn runs_across(parts: [Rect]) -> List<Rect> {
  if parts.size == 1 { return copy parts }

  var levels = (parts.map(part => part.top) + parts.map(part => part.bottom)).sorted()
  levels.dedup()
  from_left = parts.sorted_by(part => part.left)
  var runs = List<Rect>()
  for at in 1..levels.size {
    top = levels[at - 1]
    for part in from_left {
      if not (part.top <= top < part.bottom) { continue }
      if runs.last() is some(run) and run.top == top and run.right == part.left {
        runs[runs.size - 1] = Rect { ..run, right: part.right }
      } else {
        runs.push(Rect { ..part, top, bottom: levels[at] })
      }
    }
  }

  runs
}

spec fn shows(strip: Strip, fixtures: Region) -> Bool {
  any point: Point { strip.rect.has(point) and not fixtures.has(point) }
}

pub spec fn is_narrower(strips: [Strip], than: Int) -> Bool {
  any strip in strips { strip.width < than }
}

pub spec fn shows_narrower(strips: [Strip], fixtures: Region, than: Int) -> Bool {
  any strip in strips { strip.width < than and shows(strip, fixtures) }
}

pub fn judge(strips: [Strip], fixtures: Region, min_width: Int) -> Verdict {
  claim (result is :sound) == not is_narrower(strips, min_width)
  claim (result is :sliver) == shows_narrower(strips, fixtures, min_width)

  if strips.all(strip => strip.width >= min_width) { return :sound }
  for strip in strips {
    if strip.width < min_width and not fixtures.covers(strip.rect) { return :sliver }
  }

  :hidden_sliver
}

pub spec fn is_under(narrowest: Int?, width: Int) -> Bool {
  narrowest is some(least) and least < width
}

// With `only`, this leaves out the strips that are narrow the other way.
pub fn score(cuts: [Cut], fixtures: Region, min_width: Int, only: Way? = none) -> Score {
  claim if only is none {
    result.slivers == cuts.count(cut => judge(strips_of(cut), fixtures, min_width) is :sliver)
  }

  claim if only is none {
    result.hidden_slivers
      == cuts.count(cut => judge(strips_of(cut), fixtures, min_width) is :hidden_sliver)
  }

  claim if only is none {
    every width: Int {
      is_under(result.narrowest, width)
        == any cut in cuts { shows_narrower(strips_of(cut), fixtures, width) }
    }
  }

  var total = Score { slivers: 0, hidden_slivers: 0, narrowest: none }
  for at, cut in cuts {
    invariant if only is none {
      every width: Int {
        is_under(total.narrowest, width)
          == any done in cuts[..at] { shows_narrower(strips_of(done), fixtures, width) }
      }
    }

    var strips = strips_of(cut)
    if only is some(way) { strips.retain(strip => strip.way == way) }
    match judge(strips, fixtures, min_width) {
      :sound => {}
      :hidden_sliver => total.hidden_slivers += 1
      :sliver => total.slivers += 1
    }

    total.narrowest = narrowest_showing(strips, fixtures, total.narrowest)
  }

  total
}

// Returns the least of `so_far` and the widths of the strips that show.
fn narrowest_showing(strips: [Strip], fixtures: Region, so_far: Int?) -> Int? {
  claim every width: Int {
    is_under(result, width) == (is_under(so_far, width) or shows_narrower(strips, fixtures, width))
  }

  var narrowest = so_far
  for at, strip in strips {
    invariant every width: Int {
      is_under(narrowest, width)
        == (is_under(so_far, width) or shows_narrower(strips[..at], fixtures, width))
    }

    is_narrowest = strip.width < (narrowest else Int.max_value())
    if is_narrowest and not fixtures.covers(strip.rect) { narrowest = strip.width }
  }

  narrowest
}
