// A grid of characters to draw a picture on. It joins lines up, and keeps labels apart.
import extra/tui { Frame, Style }
import ./geometry { Point, Rect, Side }
import ./places { Block, Place }
import ./region { Region }
import ./viewport { Viewport }

const wall_style = Style { bold: true }

pub type Line = blank | joint | wall

// The lines that leave the middle of a character.
pub data Arms {
  top: Line = :blank,
  right: Line = :blank,
  bottom: Line = :blank,
  left: Line = :blank,
}

// Every combination of arms, as a number in base 3.
const line_glyphs: List<Char> = (
  " ╴╸╷┐┑╻┒┓╶─╾┌┬┭┎┰┱╺╼━┍┮┯┏┲┳" + "╵┘┙│┤┥╽┧┪└┴┵├┼┽┟╁╅┕┶┷┝┾┿┢╆╈" + "╹┚┛╿┦┩┃┨┫┖┸┹┞╀╃┠╂╉┗┺┻┡╄╇┣╊╋"
).char_list()

fn Arms.glyph(self) -> Char {
  line_glyphs[Int(@top) * 27 + Int(@right) * 9 + Int(@bottom) * 3 + Int(@left)]
}

fn Arms.set(edit self, side: Side, line: Line) {
  match side {
    :top => @top = line
    :right => @right = line
    :bottom => @bottom = line
    :left => @left = line
  }
}

pub fn Arms.has(self, line: Line) -> Bool { [@top, @right, @bottom, @left].has(line) }

// A character shows its mark if it has one, or else its arms, or else its fill. If a starting line
// or a sliver is drawn there, `subject` is where that really is on the floor.
pub data Spot {
  fill: Char = ' ',
  arms: Arms = Arms {},
  mark: Char? = none,
  subject: Point? = none,
  is_label: Bool = false,
  style: Style = Style {},
}

pub type Grid { pub readonly view: Viewport, spots: List<Spot> }

pub fn Grid.new(view: Viewport) -> Grid {
  Grid { view, spots: List.filled(view.columns * view.rows, Spot {}) }
}

// Returns none if it's out of view.
pub fn Grid.spot_at(self, place: Place) -> Spot? {
  if @view.has(place) { @spots[place.row * @view.columns + place.column] } else { none }
}

fn Grid.has_any(self, block: Block, test: fn(Spot) -> Bool) -> Bool {
  var is_found = false
  @view.each_place(block, place => if @spot_at(place) is some(spot) and test(spot) {
    is_found = true
  })

  is_found
}

// Changes a character, if it's in view.
pub fn Grid.paint_at(edit self, place: Place, change: fn(edit Spot)) {
  if @view.has(place) {
    change(edit @spots[place.row * @view.columns + place.column])
  }
}

pub fn Grid.paint(edit self, block: Block, change: fn(edit Spot)) {
  view = @view
  view.each_place(block, place => @paint_at(place, change))
}

// Draws a wall wherever the region meets its rim.
pub fn Grid.draw_outline(edit self, region: Region, rim: [Rect]) {
  for segment in rim {
    for part in region.within(segment.grown(1)).parts {
      // The two touch and don't overlap, so these are the ends of the side that they share.
      first = Point { x: max(part.left, segment.left), y: max(part.top, segment.top) }
      last = Point { x: min(part.right, segment.right), y: min(part.bottom, segment.bottom) }
      @draw_wall(Block.spanning(@view.place_of(first), @view.place_of(last)))
    }
  }
}

// Joins each character in a row or a column to the next.
fn Grid.draw_wall(edit self, wall: Block) {
  view = @view
  view.each_place(
    wall,
    place => for side in Side.all {
      if not wall.has(place.toward(side, 1)) { continue }
      @paint_at(place, spot => {
        spot.arms.set(side, :wall)
        spot.style = wall_style
      })
    },
  )
}

// Writes ASCII text in the middle of a rectangle, or else on the row above or below. It's left out
// if it would run into another label there, or cover one of the marks that it `avoids`. With no
// style, it keeps the background that's under it.
pub fn Grid.label(edit self, rect: Rect, text: Str, style: Style? = none, avoids: [Char] = []) {
  first = @place_for_label(@view.inside(rect), text.size, avoids) else return
  for at, letter in text.bytes {
    @paint_at(first.toward(:right, at), spot => {
      spot.style = style else label_style(spot.style)
      (spot.mark, spot.is_label) = (Char(letter), true)
    })
  }
}

fn Grid.place_for_label(self, inside: Block, length: Size, avoids: [Char]) -> Place? {
  middle = inside.middle()
  if not (0 <= middle.column < @view.columns) or length > @view.columns { return none }

  // It moves in from the picture's sides, since part of a number would read as another cut's.
  centered = inside.left + (inside.columns() - length).floor_div(2)
  column = centered.clamp(0, @view.columns - length)
  for row in [middle.row, middle.row - 1, middle.row + 1] {
    first = Place { column, row }
    block = Block(first, length, 1)
    is_free = inside.top <= row < inside.bottom
      and not @has_any(block.grown(1, 0), spot => spot.is_label)
      and not @has_any(block, spot => spot.mark is some(mark) and avoids.has(mark))
    if is_free { return first }
  }

  none
}

fn label_style(under: Style) -> Style {
  if under.background is :usual { Style {} } else { Style { ..under, color: :numbered(231) } }
}

pub fn Grid.frame(self) -> Frame {
  var frame = Frame.new((@view.columns, @view.rows))
  for at, spot in @spots {
    glyph = spot.mark else if spot.arms == Arms {} { spot.fill } else { spot.arms.glyph() }
    frame.put(at % @view.columns, at / @view.columns, "{glyph}", spot.style)
  }

  frame
}
