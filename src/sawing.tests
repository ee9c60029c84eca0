// Sawing, from a plan to its printed sheet.
import ./cutting { Saw }
import ./geometry { Rect }
import ./job { Job }
import ./pattern { Pattern, Style, Tile }
import ./plan { Plan }
import ./reading { listed_cuts, numbers_after, sawn_pieces }
import ./samples { SmallPlan, factory_edges, gapless, shape, squares, straight, tile_at }
import ./sheet { sheet }
import ./slow_saw { only_way, saw_as_listed, turned_clockwise }

// Follows the cut list's Tile column and the OFFCUTS table, with the tiles that TO BUY allows for.
fn check_sawing(plan: Plan) {
  text = sheet(Job(plan))
  cuts = listed_cuts(text)
  sawn = sawn_pieces(text)
  tiles = numbers_after(text, "Tiles to cut")[0]
  on_saw = Rect(0, 0, plan.pattern.tile.length, plan.pattern.tile.width)
  expect cuts.all(cut => 1 <= cut.tile <= tiles)
  if cuts.size == tiles {
    expect text.contains("None is reused.")
  } else {
    expect numbers_after(text, "which saves") == [cuts.size - tiles]
  }

  for tile in 1..=tiles {
    listed = cuts.filter(cut => cut.tile == tile).map(cut => cut.number)
    pieces = sawn.filter(piece => piece.tile == tile)
    expect not listed.is_empty()
    expect pieces.map(piece => piece.cut).sorted() == if listed.size > 1 { listed } else { [] }
    parts =
      saw_as_listed(on_saw, pieces, plan.saw.kerf) else panic("tile {tile} has a spoiled piece")

    // If a piece only needs sawing one way, out of its part or out of the tile, that's the way
    // given.
    for at, piece in pieces {
      for whole in [parts[at], on_saw] {
        if only_way(piece.area, whole) is some(way) { expect piece.first == way }
      }
    }
  }

  for piece in sawn {
    expect cuts[piece.cut - 1].tile == piece.tile and on_saw.contains(piece.area)
    expect piece.degrees is 0 | 90 | 180 | 270

    // Turning the piece as it says has to lay its tile lengthwise, or the grain would be wrong.
    laid = cuts[piece.cut - 1].laid
    wanted = turned_clockwise(laid, piece.degrees)
    own_tile = turned_clockwise(tile_at(plan.pattern, laid.corner()), piece.degrees)
    expect wanted.size_text() == piece.area.size_text()
    expect own_tile.size_text() == on_saw.size_text()
    for side, is_needed in factory_edges(wanted, own_tile) {
      if plan.saw.keeps_edges and is_needed { expect factory_edges(piece.area, on_saw)[side] }
    }
  }
}

test "sawing as the sheet says gives each listed piece, with its grain and factory edges" (
  small: SmallPlan,
) {
  check_sawing(small.plan())
}

test "the sample bathroom can be sawn as the sheet says, in every pattern" {
  tile = each(Tile { length: 600, width: 300 }, Tile { length: 450, width: 75 }, squares.tile)
  pattern = Pattern {
    style: each(Style.all),
    tile,
    grout: 3,
    is_turned: each(false, true),
    start_x: -22,
    start_y: -29,
  }

  check_sawing(Plan {
    ..Plan.sample(),
    pattern,
    saw: Saw { kerf: 2, keeps_edges: each(true, false) },
  })
}

test "the sample's OFFCUTS say which way to saw first" {
  pattern = Pattern { ..Plan.sample().pattern, start_x: -28, start_y: -35 }
  text = sheet(Job(Plan { ..Plan.sample(), pattern }))
  ways = Map.of(sawn_pieces(text), piece => (piece.cut, piece.first))
  expect ways[6] == :down  // Sawing across would spoil cut 15.
  expect [20, 19, 21].all(cut => ways[cut] == :across)
  expect [8, 10, 15, 17].all(cut => ways[cut] == :down)
  expect text.contains("Buy 5 boxes of 8.")
}

test "a piece is sawn across first if sawing down would spoil a later one" {
  shapes = [shape(:room, 0, 0, 700, 250)]
  text = sheet(Job(Plan { ..gapless, shapes, pattern: straight(600, 300, -200, -200) }))
  pieces = sawn_pieces(text).filter(piece => piece.tile == 1)
  expect pieces.map(piece => (piece.cut, piece.area.left, piece.area.top))
    == [(3, 200, 0), (4, 303, 153), (2, 0, 200)]
  expect pieces[0].first == :across
}

test "a piece is sawn across first if either way leaves as large an offcut" {
  shapes = [shape(:room, 0, 0, 203, 203)]
  text = sheet(Job(Plan { ..gapless, shapes, pattern: straight(300, 300, -200, -200) }))
  pieces = sawn_pieces(text)
  expect pieces.map(piece => (piece.tile, piece.cut, piece.area)) == [
    (1, 1, Rect(200, 200, 100, 100)),
    (1, 2, Rect(0, 200, 100, 100)),
    (1, 3, Rect(200, 0, 100, 100)),
    (1, 4, Rect(0, 0, 100, 100)),
  ]
  expect pieces.map(piece => piece.first) == [:across, :down, :down, :across]
}
