// Reads a printed sheet back, as the tiler would. It knows nothing of the job but those words.
import ./bands { Way }
import ./geometry { Point, Rect }

// Returns the lines from just after one heading to just before the next.
fn section(sheet: Str, heading: Str, next: Str) -> List<Str> {
  rest = sheet.cut_text("\n{heading}\n").1 else panic("the sheet has no {heading}")
  rest.cut_text("\n{next}\n").0.lines()
}

// A section's table comes after its first blank line, and starts with a row of titles.
fn table_rows(lines: [Str]) -> List<Str> {
  blank = lines.find("") else return []
  lines[blank + 2..].filter(line => not line.is_empty())
}

fn numbers_in(text: Str) -> List<Int> {
  text.replace("°", "").words().filter_map(word => word.trim_suffix(",").to_int())
}

// Returns the numbers that follow these words on their line.
pub fn numbers_after(sheet: Str, words: Str) -> List<Int> {
  rest = sheet.cut_text(words).1 else panic("the sheet doesn't say {words}")
  numbers_in(rest.cut('\n').0.replace(".", ""))
}

// `laid` and `notches` are where they end up on the floor.
pub data ListedCut { number: Int, laid: Rect, tile: Int, remark: Text, notches: List<Rect> }

pub fn ListedCut.has(self, point: Point) -> Bool {
  @laid.has(point) and not @notches.any(notch => notch.has(point))
}

pub fn listed_cuts(sheet: Str) -> List<ListedCut> {
  var cuts = List<ListedCut>()
  for row in table_rows(section(sheet, "CUT LIST", "OFFCUTS")) {
    (start, notch) = row.cut_text("remove ")
    if not start.is_blank() {
      [number, across, down, x, y, tile] = numbers_in(start) else panic("can't read {row}")
      remark = start.words().list()[7..].join(" ")
      cuts.push(ListedCut { number, laid: Rect(x, y, across, down), tile, remark, notches: [] })
    }

    if notch is some(text) {
      [across, down, x, y] = numbers_in(text) else panic("can't read {row}")
      edit cut = cuts[cuts.size - 1]
      cut.notches.push(Rect(cut.laid.left + x, cut.laid.top + y, across, down))
    }
  }

  cuts
}

// `area` is on the tile, as that lies on the saw. `first` is the way to saw first.
pub data SawnPiece { tile: Int, cut: Int, area: Rect, first: Way, degrees: Int }

pub fn sawn_pieces(sheet: Str) -> List<SawnPiece> {
  var pieces = List<SawnPiece>()
  for row in table_rows(section(sheet, "OFFCUTS", "TO BUY")) {
    // A tile is only named on its first row, and a piece that isn't turned has no angle.
    var numbers = numbers_in(row)
    if not row.ends_with("° from how it's laid") { numbers.push(0) }
    if numbers.size == 6 { numbers.insert(0, pieces[pieces.size - 1].tile) }
    [tile, cut, across, down, x, y, degrees] = numbers else panic("can't read {row}")
    first =
      row.words().filter_map(word => Way.from_name(word)).first() else panic("{row} gives no way")
    pieces.push(SawnPiece { tile, cut, area: Rect(x, y, across, down), first, degrees })
  }

  pieces
}

// Returns each tile in the table under the starting lines, by name, where it lands on the floor.
pub fn first_tiles(sheet: Str) -> List<(Text, Rect)> {
  if sheet.contains("\nSTARTING LINES\nNone,") { return [] }
  table_rows(section(sheet, "STARTING LINES", "CHALK MARKS")).map(row => {
    [left, top] = numbers_after(sheet, "They cross at") else panic("can't read the crossing")
    [across, down, x, y] = numbers_in(row) else panic("can't read {row}")
    (copy row.cut_text("  ").0, Rect(left + x, top + y, across, down))
  })
}

// Returns the two rows of distances, for the ║ line and then the ═ line.
pub fn distance_rows(sheet: Str) -> List<Text> {
  section(sheet, "STARTING LINES", "CHALK MARKS")[1..3].map(row => copy row)
}

// Returns the rows under CHALK MARKS and its line of advice.
pub fn mark_rows(sheet: Str) -> List<Text> {
  section(sheet, "CHALK MARKS", "CUT LIST")[1..].map(row => copy row)
}
