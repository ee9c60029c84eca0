import ./geometry { Rect }
import ./layout { Layout }
import ./room { Shape, Site }
import ./samples { SmallPattern, SmallShape, Small, Tiny, shape, small_room, squares }
import ./slow_slivers { slow_verdict }
import ./widths

fn score_of(shapes: [Shape]) -> Score {
  site = Site(shapes)
  score(Layout(site, squares).cuts, site.fixtures, 50)
}

test "a cut is a sliver below the least width, and not at it" {
  expect score_of([shape(:room, 0, 0, 352, 300)]) is Score { slivers: 1, narrowest: some(49), .. }
  expect score_of([shape(:room, 0, 0, 353, 300)]) is Score { slivers: 0, narrowest: some(50), .. }
}

test "the thin leg of an L is a sliver, and a small notch isn't" {
  tile = shape(:room, 0, 0, 300, 300)
  expect score_of([tile, shape(:wall, 20, 100, 280, 200)])
    is Score { slivers: 1, narrowest: some(20), .. }
  expect score_of([tile, shape(:wall, 290, 290, 10, 10)]).slivers == 0
}

test "the thin neck of a Z is a sliver, even if no row or column goes across it" {
  // The upper wall's corner is 1 mm to the right of the lower one's, and about level with it.
  upper = shape(:wall, 151, 0, 149, each(151, 150, 149))
  expect score_of([shape(:room, 0, 0, 300, 300), upper, shape(:wall, 0, 150, 150, 150)])
    == Score { slivers: 1, hidden_slivers: 0, narrowest: 1 }
}

test "a thin neck is discounted only if it's hidden from tip to tip" {
  piece = [
    shape(:room, 0, 0, 300, 300),
    shape(:wall, 0, 0, 130, 130),
    shape(:wall, 160, 160, 140, 140),
  ]
  expect score_of(piece + [shape(:tub, 129, 129, 32, 32)]) is Score { hidden_slivers: 1, .. }
  expect score_of(piece + [shape(:tub, 129, 129, 32, 30)]) is Score { slivers: 1, .. }
}

test "a seam between two drawn shapes isn't a cut" {
  expect score_of([shape(:room, 0, 0, 10, 300), shape(:alcove, 10, 0, 200, 300)]).narrowest == 210
}

test "a sliver is discounted only if all of it is hidden, by one fixture or several" {
  floor = shape(:room, 0, 0, 320, 300)
  tub = shape(:tub, 200, 0, 120, 299)
  expect score_of([floor, tub]) == Score { slivers: 1, hidden_slivers: 0, narrowest: 17 }
  expect score_of([floor, tub, shape(:fixture, 303, 299, 17, 1)])
    == Score { slivers: 0, hidden_slivers: 1, narrowest: none }
}

data Post { left: Small, top: Small, width: Tiny, depth: Tiny }

// It's near the middle of the tile, so the tile's sides are further away than any other post.
fn Post.rect(self) -> Rect { Rect(118 + @left, 118 + @top, @width + 1, @depth + 1) }

test "between two posts, a piece is as narrow as a ruler says, at any angle" (posts: (Post, Post)) {
  (a, b) = (posts.0.rect(), posts.1.rect())
  across = max(max(a.left - b.right, b.left - a.right), 0)
  down = max(max(a.top - b.bottom, b.top - a.bottom), 0)
  distance = F64(across * across + down * down).sqrt()
  walls = [a, b].map(post => shape(:wall, post.left, post.top, post.width(), post.height()))
  total = score_of([shape(:room, 0, 0, 300, 300)] + walls)
  expect total.slivers == Int(0.0 < distance < 50.0)
  if distance > 0.0 { expect total.narrowest == distance.floor().to_int() }
}

test "each verdict matches measuring through every millimeter of the piece" (
  extras: List<SmallShape>,
  small: SmallPattern,
  min_width: Small,
) {
  shapes = small_room(extras)
  site = Site(shapes)
  for cut in Layout(site, small.pattern()).cuts {
    expect judge(widths.measurements_of(cut), site.fixtures, min_width)
      == slow_verdict(cut, shapes, min_width)
  }
}

test "the score matches measuring through every millimeter of every piece" (
  extras: List<SmallShape>,
  small: SmallPattern,
  min_width: Small,
) {
  shapes = small_room(extras)
  site = Site(shapes)
  cuts = Layout(site, small.pattern()).cuts
  total = score(cuts, site.fixtures, min_width)
  verdicts = cuts.map(cut => slow_verdict(cut, shapes, min_width))
  expect total.slivers == verdicts.count(verdict => verdict is :sliver)
  expect total.hidden_slivers == verdicts.count(verdict => verdict is :hidden_sliver)

  // The narrowest cut is the largest sliver width at which none would show.
  narrowest = total.narrowest else Int.max_value()
  expect cuts.all(cut => slow_verdict(cut, shapes, narrowest) is not :sliver)
  if total.narrowest is not none {
    expect cuts.any(cut => slow_verdict(cut, shapes, narrowest + 1) is :sliver)
  }
}
