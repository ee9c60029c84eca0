// The sheet that the tiler takes to the job, as plain text.
import unicode
import ./geometry { Point, Side }
import ./job { Job }
import ./layout { Cut }
import ./pattern { Slot, Style, courses_per_repeat }
import ./picture
import ./slivers { Score, Verdict }
import ./tape { Distance }
import ./viewport { Viewport }

const page_columns = 78
const max_plan_rows = 50

type Medium = paper | screen

pub fn sheet(job: Job) -> Text { written_for(:paper, job) }

pub fn screen_rows(job: Job) -> List<Text> {
  written_for(:screen, job).lines().map(row => copy row)
}

// Each section ends its own last line, and a blank one goes between any two.
fn written_for(medium: Medium, job: Job) -> Text {
  var sections: List<Text> = [overview(job, medium), floor_plan(job), starting_lines(job)]
  if job.lines is some(lines) { sections.push(chalk_marks(job, lines.crossing)) }
  sections.append([cut_list(job), shared_tiles(job), to_buy(job)])
  sections.join("\n")
}

fn point_text(point: Point) -> Text { "{point.x}, {point.y}" }

fn overview(job: Job, medium: Medium) -> Text {
  pattern = job.plan.pattern
  size = "{pattern.tile.length} × {pattern.tile.width}"
  turned = if pattern.is_turned { ", turned 90°" } else { "" }
  wall_gap = if job.plan.wall_gap > 0 { ", gap at walls {job.plan.wall_gap}" } else { "" }
  Score { slivers, hidden_slivers, .. } = job.score
  """
    FLOOR TILE LAYOUT
    Sizes are in mm, across × down the plan. Positions are across, down.

    Pattern  {pattern.style.title}{turned}, starting at {pattern.start_x}, {pattern.start_y}
    Tile     {size}, grout {pattern.grout}, saw cut {job.plan.saw.kerf}{wall_gap}
    {floor_line(job, medium)}
    Slivers  {slivers} showing (█) and {hidden_slivers} hidden (▒), under {job.plan.min_width} wide

    """
}

// A large floor's areas don't fit on one row of the screen, so the gap's goes on the next.
fn floor_line(job: Job, medium: Medium) -> Text {
  floor_area = job.site.floor.area().with_commas()
  tile_area = job.layout.tile_area.with_commas()
  grout_area = job.layout.grout_area.with_commas()
  start = "Floor    {floor_area} mm² = {tile_area} of tile + {grout_area} of grout"
  if job.site.gap_area() == 0 { return start }

  gap = "+ {job.site.gap_area().with_commas()} of gap"
  line = "{start} {gap}"
  if medium is :screen and line.char_count() > page_columns {
    "{start}\n         {gap}"
  } else {
    line
  }
}

fn floor_plan(job: Job) -> Text {
  extent = job.plan.extent()
  row_height = Viewport.fitting(extent, page_columns, max_plan_rows).row_height()
  view = Viewport.fitting(extent, page_columns, extent.height().ceil_div(row_height) + 2)
  picture.draw(job, view, []).text().trim_end() + "\n"
}

fn distance_text(distance: Distance, side: Side) -> Text {
  match distance.landmark {
    :wall => "{distance.length} from the {side.name} wall"
    :doorway_edge => "{distance.length} from the doorway's {side.name} edge"
  }
}

// Gives the crossing's distance from each of these sides.
fn distances_text(job: Job, crossing: Point, sides: [Side]) -> Text {
  sides.map(side => distance_text(tape.measure(job.site, crossing, side), side)).join(", ")
}

// Returns the tiles that show how the pattern goes, as far as the one that starts it again.
fn first_slots(first: Slot, style: Style) -> List<(Text, Slot)> {
  var slots: List<(Text, Slot)> = [
    ("first", first),
    ("next in its course", Slot { ..first, place: first.place + 1 }),
  ]
  for at, name in ["next", "third", "fourth"][..courses_per_repeat(style)] {
    slots.push(("in the {name} course", Slot { ..first, course: first.course + at + 1 }))
  }

  slots
}

fn starting_lines(job: Job) -> Text {
  lines = job.lines else return "STARTING LINES\nNone, as no tile is laid.\n"
  var rows: List<List<Text>> = [["Tile", "Size", "Its top left, from the crossing"]]
  for (name, slot) in first_slots(lines.slot, job.plan.pattern.style) {
    tile = job.plan.pattern.tile_in(slot).moved(-lines.crossing.x, -lines.crossing.y)
    rows.push([name, tile.size_text(), point_text(tile.corner())])
  }

  first = if lines.cut is some(index) { "Cut {index + 1}" } else { "The first tile" }
  """
    STARTING LINES
    They cross at {point_text(lines.crossing)}. Measure to each along the other.
    ║  {distances_text(job, lines.crossing, [:left, :right])}
    ═  {distances_text(job, lines.crossing, [:top, :bottom])}
    {first} touches both, to the right of ║ and below ═.
    The pattern starts again from the last tile in this table.

    {unicode.format_table(rows, [])}
    """
}

fn chalk_marks(job: Job, crossing: Point) -> Text {
  var text = "CHALK MARKS\nSnap each line between its two marks.\n"
  for (line, end) in [("║", Side.top), ("║", Side.bottom), ("═", Side.left), ("═", Side.right)] {
    mark = tape.chalk_mark(job.site, crossing, end)
    from_side = distance_text(mark.from_side, tape.side_for(end))
    text.add("{line}  {from_side}, {distance_text(mark.from_end, end)}\n")
  }

  text
}

table remark(verdict: Verdict) -> Str {
  :sound         => ""
  :hidden_sliver => "sliver, hidden"
  :sliver        => "SLIVER"
}

// Each notch is measured from the top left corner of the piece's overall size.
fn notches(cut: Cut, has_gaps: Bool) -> List<Text> {
  // With no gap, a notch may be left in several parts, so that an older plan's sheet doesn't
  // change.
  missing = cut.shape.missing_from(cut.bounds)
  rects = if has_gaps { missing.without_seams().parts } else { missing.parts }
  rects.map(notch => {
    corner = notch.moved(-cut.bounds.left, -cut.bounds.top).corner()
    "remove {notch.size_text()} at {point_text(corner)}"
  })
}

fn cut_list(job: Job) -> Text {
  if job.layout.cuts.is_empty() { return "CUT LIST\nThere's nothing to cut.\n" }

  var sources = Map<Size, Size>()
  for tile, stock in job.stocks {
    for piece in stock.pieces { sources[piece.cut] = tile }
  }

  has_gaps = job.site.gap_area() > 0
  var rows: List<List<Text>> = [["No.", "Size", "Laid at", "Tile", "Notes"]]
  for index, cut in job.layout.cuts {
    tile = sources.get(index) else panic("every cut comes from a tile")
    var notes = notches(cut, has_gaps)
    if job.verdicts[index] is not :sound { notes.insert(0, remark(job.verdicts[index])) }
    rows.push([
      "{index + 1}",
      cut.bounds.size_text(),
      point_text(cut.bounds.corner()),
      "{tile + 1}",
      notes.first() else "",
    ])
    for at in 1..notes.size { rows.push(["", "", "", "", notes[at]]) }
  }

  """
    CUT LIST
    A notch is measured from the top left of its piece, as that's laid.

    {unicode.format_table(rows, [:right, :right, :right, :right])}
    """
}

fn shared_tiles(job: Job) -> Text {
  if job.tiles_saved() == 0 { return "OFFCUTS\nNone is reused.\n" }

  var rows: List<List<Text>> = [["Tile", "Cut", "Size", "Sawn at", "Saw first", "Turned clockwise"]]
  for tile, stock in job.stocks {
    if stock.pieces.size == 1 { continue }
    for at, piece in stock.pieces {
      rows.push([
        if at == 0 { "{tile + 1}" } else { "" },
        "{piece.cut + 1}",
        piece.area.size_text(),
        point_text(piece.area.corner()),
        piece.first.name,
        if piece.turns == 0 { "" } else { "{90 * piece.turns}° from how it's laid" },
      ])
    }
  }

  """
    OFFCUTS
    These tiles give several pieces, which saves {job.tiles_saved().with_noun("tile", "tiles")}.
    Lay each with its length across, and saw its pieces in this order.
    For each piece, first saw right through the way shown, and then trim it.

    {unicode.format_table(rows, [:right, :right, :right, :right])}
    """
}

fn to_buy(job: Job) -> Text {
  order = job.order
  rows: List<List<Text>> = [
    ["Whole tiles", "{job.layout.whole_tiles}"],
    ["Tiles to cut", "{job.stocks.size}"],
    ["Spares, {job.plan.spares_percent}%", "{order.spares}"],
    ["Total", "{order.tiles + order.spares}"],
  ]
  var text = """
    TO BUY
    {unicode.format_table(rows, [:left, :right])}
    Buy {order.boxes.with_noun("box", "boxes")} of {job.plan.tiles_per_box}.

    """
  if job.plan.wall_gap > 0 { text.add("Buy {job.foam_meters()} m of edge foam.\n") }
  text
}
