import ./geometry { Side }
import ./glyphs { character_at, glyphs_of }
import ./pattern { Pattern, Tile }
import ./places { Place }
import ./plan { Plan }
import ./room { Shape }
import ./samples { SmallPattern, SmallShape, gapless, shape, small_room, squares }
import ./slow_floor { floor_points, tiled_points }
import ./slow_slivers { slow_verdict, thin_points }

fn drawn(shapes: [Shape], columns: Size, rows: Size) -> List<Text> {
  job = Job(Plan { ..gapless, shapes, pattern: squares })
  draw(job, Viewport.fitting(job.plan.extent(), columns, rows), [])
    .text()
    .lines()
    .map(line => copy line)
}

test "walls, joints, starting lines, cuts and both kinds of sliver are drawn" {
  lines = drawn([shape(:room, 0, 0, 1230, 800), shape(:tub, 900, 0, 330, 303)], 34, 12)
  expect lines == [
    " ┏━━━━━━━┯━━━━━━┯━━━━━━━┯━━━━━━┯┓",
    " ┃       │      ║       │······│▒",
    " ┃       │      ║       │··tub·│1",
    " ┃       │      ║       │······│▒",
    " ┠══════════════╬═══════════════┨",
    " ┃       │      ║       │      │█",
    " ┃       │      ║       │      2!",
    " ┃       │      ║       │      │█",
    " ┠───────┼──────║───────┼──────┼┨",
    " ┃   3   │  4   ║   5   │  6   7!",
    " ┗━━━━━━━┷━━━━━━┷━━━━━━━┷━━━━━━┷┛",
  ]
}

test "a sliver of one millimeter is marked in a large room" {
  expect drawn([shape(:room, 0, 0, 15_151, 15_150)], 40, 20).any(line => line.contains("█"))
}

test "a doorway's name doesn't cover its slivers" {
  // The doorway leaves 17 mm of a tile, and is narrower than its name at this scale.
  lines = drawn([shape(:room, 0, 0, 6060, 6060), shape(:doorway, 3030, 6060, 760, 17)], 53, 21)
  expect lines.any(line => line.contains("█")) and lines.any(line => line.contains("doorway"))
}

// Returns each character that's a sliver's mark, or part of its number.
fn marked_as_slivers(frame: Frame) -> Set<Place> {
  var marked = Set<Place>()
  for row, runs in frame.runs() {
    var column = 0
    for run in runs {
      for letter in run.text.chars {
        if letter == '█' or run.style == sliver_number_style { marked.add(Place { column, row }) }
        column += 1
      }
    }
  }

  marked
}

test "all of a sliver's thin part is marked, to within a character, at any scale" (
  extras: List<SmallShape>,
  small: SmallPattern,
  min_width: samples.Small,
  columns: samples.Small,
  rows: samples.Small,
) {
  shapes = small_room(extras)
  job = Job(Plan { ..gapless, shapes, pattern: small.pattern(), min_width })
  view = Viewport.fitting(job.plan.extent(), columns + 3, rows + 3)
  marked = marked_as_slivers(draw(job, view, []))
  showing = job.layout.cuts.filter(cut => slow_verdict(cut, shapes, min_width) is :sliver)
  expect marked.is_empty() == showing.is_empty()
  for point in showing.flat_map(cut => thin_points(cut, min_width)) {
    around = Block(character_at(view, point), 1, 1).grown(1, 1)
    expect marked.any(place => around.has(place))
  }
}

test "any room can be drawn at any size" (
  extras: List<SmallShape>,
  small: SmallPattern,
  columns: samples.Small,
  rows: samples.Small,
) {
  job = Job(Plan { ..gapless, shapes: small_room(extras), pattern: small.pattern() })
  expect draw(job, Viewport.fitting(job.plan.extent(), columns, rows), []).rows == rows
}

test "a number at the edge of the page keeps all of its digits" {
  // Cut 102 is a sliver along the left wall, and so is cut 2 along the top one.
  pattern = Pattern { ..squares, tile: Tile { length: 100, width: 100 }, start_x: 20, start_y: 20 }
  job = Job(Plan { ..gapless, shapes: [shape(:room, 0, 0, 3040, 3800)], pattern })
  expect draw(job, Viewport.fitting(job.plan.extent(), 78, 50), []).text().contains("102!")
}

data Written { text: Text, first: Place }

// Returns each run of digits and exclamation marks.
fn numbers_written(frame: Frame) -> List<Written> {
  var found = List<Written>()
  for row, line in frame.text().lines() {
    var text = ""
    for column, letter in "{line} ".char_list() {
      if letter.is_digit() or letter == '!' {
        text.push_char(letter)
      } else if not text.is_empty() {
        found.push(Written { text, first: Place { column: column - text.size, row } })
        text.clear()
      }
    }
  }

  found
}

type Zoom = Int where 1 <= it <= 4

test "each number is that of a cut that lies there, wherever the tiler looks" (
  small: samples.SmallPlan,
  zoom: Zoom,
  looking: (samples.Small, samples.Small),
  columns: samples.Small,
  rows: samples.Small,
) {
  job = Job(small.plan())
  camera = viewport.Camera { zoom, dx: looking.0 - 30, dy: looking.1 - 30 }
  view = camera.view(job.plan.extent(), job.plan.extent(), columns, rows)
  for written in numbers_written(draw(job, view, [])) {
    number = written.text.trim_suffix("!").to_int() else panic("{written.text} isn't a number")
    expect 1 <= number <= job.layout.cuts.size
    expect written.text
      == if job.verdicts[number - 1] is :sliver { "{number}!" } else { "{number}" }

    around = Block(written.first, written.text.size, 1).grown(1, 1)
    cut = view.inside(job.layout.cuts[number - 1].bounds)
    expect around.left < cut.right and cut.left < around.right
    expect around.top < cut.bottom and cut.top < around.bottom
  }
}

test "lines that start from a piece are drawn through its corner, at any scale" (
  slabs: samples.SlabPlan,
  columns: samples.Small,
  rows: samples.Small,
) {
  job = Job(slabs.plan())
  lines = job.lines else return
  if lines.cut is none { return }

  // Nothing else is drawn, since a number or a sliver's mark may cover the crossing.
  view = Viewport.fitting(job.plan.extent(), columns + 3, rows + 3)
  var grid = Grid(view)
  draw_starting_lines(edit grid, job)
  at = view.places_in(view.all()).first_where(place => grid.spot_at(place)?.mark == '╬')
    else panic("the lines aren't in view")
  Point { x, y } = lines.crossing
  expect at.row == view.row_of(y)
  expect view.column_of(x - job.plan.pattern.grout) <= at.column <= view.column_of(x)
}

test "a character that's all gap is drawn as gap, and one with no gap in it isn't" (
  small: samples.SmallPlan,
  columns: samples.Small,
  rows: samples.Small,
) {
  job = Job(small.plan())
  view = Viewport.fitting(job.plan.extent(), columns + 3, rows + 3)

  // Walls, lines and numbers are left out, since they may pass over a gap.
  var grid = Grid(view)
  draw_tiles(edit grid, job)
  glyphs = glyphs_of(grid.frame())
  tiled = tiled_points(job.plan)
  var gaps = Map<Place, Int>()
  for point in floor_points(job.plan.shapes) {
    if not tiled.has(point) { gaps.increment(character_at(view, point)) }
  }

  expect gaps.all((at, area) => area < 2 * view.scale * view.scale or glyphs.get(at) == '╳')
  expect glyphs.all((at, glyph) => glyph != '╳' or gaps.has(at))
}

data ThinStrip { at: samples.Small, from: samples.Small, length: samples.Small, is_across: Bool }

fn ThinStrip.shape(self) -> Shape {
  down = Rect(@at, @from - 10, 1, @length + 1)
  rect = if @is_across { down.transposed() } else { down }
  shape(:strip, rect.left, rect.top, rect.width(), rect.height())
}

test "a strip on the floor shows at any scale, and covers no wall, line, sliver or number" (
  small: samples.SmallPlan,
  thin: ThinStrip,
  columns: samples.Small,
  rows: samples.Small,
) {
  var plan = small.plan()
  plan.shapes.push(thin.shape())
  job = Job(plan)
  view = Viewport.fitting(plan.extent(), columns + 3, rows + 3)
  var grid = all_that_a_strip_avoids(job, view)
  var others = glyphs_of(grid.frame())
  others.retain((_, glyph) => glyph != ' ')
  draw_strips(edit grid, job)
  glyphs = glyphs_of(grid.frame())
  expect others.all((at, glyph) => glyphs.get(at) == glyph)

  marks = glyphs.keys().filter(at => glyphs.get(at) == '╳')
  finished = glyphs_of(draw(job, view, []))
  expect marks.all(at => finished.get(at) == '╳')

  floor = floor_points(plan.shapes)
  for strip in plan.shapes.filter(drawn => drawn.kind is :strip) {
    under = floor.filter(point => strip.rect().has(point)).map(point => character_at(view, point))
    if under.is_empty() { continue }

    // It's only drawn further off if some of it is hemmed in on every side.
    is_near = under.any(at => marks.any(mark => Block(at, 1, 1).grown(3, 3).has(mark)))
    is_hemmed_in = under.any(at => {
      Side.all.all(side => others.has(at.toward(side, 1)) or not view.has(at.toward(side, 1)))
    })

    expect is_near or (is_hemmed_in and not marks.is_empty())
  }
}

fn all_that_a_strip_avoids(job: Job, view: Viewport) -> Grid {
  var grid = Grid(view)
  grid.draw_outline(job.site.floor, job.site.rim)
  draw_starting_lines(edit grid, job)
  draw_slivers(edit grid, job)
  if shows_joints(job, view) { number_cuts(edit grid, job) }
  grid
}

// Returns a row from the upper half of a room that just holds six tiles and a gap of 6.
fn row_with_strip(left: Int, width: Int) -> Text {
  shapes = [shape(:room, 0, 0, 918, 615), shape(:strip, left, -100, width, 900)]
  pattern = Pattern { ..squares, start_x: 6, start_y: 6 }
  job = Job(Plan { ..Plan.sample(), shapes, pattern })
  draw(job, Viewport.fitting(job.plan.extent(), 26, 16), []).text().lines()[4]
}

// A strip takes a joint's place, and keeps to its own side of a starting line, a sliver or a wall.
test row_with_strip {
  450, 10 => " ┃       │  ╳   ║       ┃"
  609, 3  => " ┃       ║      ╳       ┃"
  306, 3  => " ┃      ╳║      │       ┃"
  620, 3  => " ┃       ║      │█╳     ┃"
  598, 3  => " ┃       │     ╳█       ┃"
  0, 3    => " ┃╳      ║      │       ┃"
  915, 3  => " ┃       ║      │      ╳┃"
}

test "a strip doesn't cover a crossing that's drawn apart from its short lines" {
  shapes = [
    shape(:room, 0, 0, 70, 55),
    shape(:alcove, -20, -20, 19, 1),
    shape(:strip, 0, -10, 1, 11),
  ]
  tile = Tile { length: 32, width: 23 }
  pattern = Pattern { style: :staggered, tile, grout: 2, is_turned: true, start_y: 7 }
  job = Job(Plan { ..gapless, shapes, pattern, min_width: 0 })
  var grid = all_that_a_strip_avoids(job, Viewport.fitting(job.plan.extent(), 12, 7))
  draw_strips(edit grid, job)
  text = grid.frame().text()
  expect text.contains("╬") and text.contains("╳")
}
