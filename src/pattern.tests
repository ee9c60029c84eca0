// Draws the pattern's top left corner at 20 mm to a letter, naming tiles in the order they're met.
fn sketch(style: Style, is_turned: Bool) -> List<Text> {
  pattern = Pattern { style, tile: Tile { length: 60, width: 20 }, grout: 0, is_turned }
  var seen = List<Slot>(), lines = List<Text>()
  for row in 0..4 {
    var line = ""
    for column in 0..6 {
      slot = pattern.slot_at(Point { x: column * 20 + 15, y: row * 20 + 15 })
      seen.push_unique(slot)
      line.push('a' + u8(seen.find(slot) else panic("it was just added")))
    }

    lines.push(line)
  }

  lines
}

expect sketch(:straight, false) == ["aaabbb", "cccddd", "eeefff", "ggghhh"]
expect sketch(:straight, true) == ["abcdef", "abcdef", "abcdef", "ghijkl"]
expect sketch(:staggered, false) == ["aaabbb", "cdddee", "fffggg", "hiiijj"]
expect sketch(:thirds, false) == ["aaabbb", "cdddee", "ffgggh", "iiijjj"]
expect sketch(:herringbone, false) == ["aaabcd", "efffcd", "eghhhd", "egijjj"]
expect sketch(:herringbone, true) == ["abcddd", "abeeef", "aggghf", "iiijhf"]

test "the first tile has its top left corner at the starting point" (pattern: Pattern) {
  first = pattern.tile_in(Slot { course: 0, place: 0 })
  expect first.left == pattern.start_x and first.top == pattern.start_y
  expect first.width() == if pattern.is_turned { pattern.tile.width } else { pattern.tile.length }
}

test "the cells that are visited fill the area" (pattern: Pattern, left: i8, top: i8, side: u8) {
  area = Rect(left, top, 1 + 3 * Int(side), 700)
  var covered = 0
  pattern.each_slot(area, slot => {
    if pattern.cell(slot).intersection(area) is some(common) { covered += common.area() }
  })

  expect covered == area.area()
}
