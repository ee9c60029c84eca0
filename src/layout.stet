// A pattern laid on a floor: the whole tiles, the cut pieces and the grout.
import ./geometry { Point, Rect }
import ./pattern { Pattern, Slot }
import ./region { Region }
import ./room { Site }

// One piece to cut. `tile` is where the whole tile would lie if the walls weren't in its way.
pub type Cut { pub readonly tile: Rect, pub readonly shape: Region, pub readonly bounds: Rect }
  // `bounds` is what's listed and sawn, so it has to be the piece's true overall size.
  claim @shape.just_fits(@bounds)
  claim @tile.contains(@bounds)

fn Cut.new(tile: Rect, take shape: Region) -> Cut {
  proved require every point: Point {
    if shape.has(point) { tile.has(point) }
  }

  claim result.tile == tile and result.shape == old shape

  prove every part in shape.parts { tile.contains(part) } by {
    prove shape.has(part.corner())
    prove shape.has(Point { x: part.right - 1, y: part.bottom - 1 })
  }

  bounds = shape.bounds() else panic("a piece is never empty")
  Cut { tile, shape, bounds }
}

pub fn Cut.is_notched(self) -> Bool { @shape.area() < @bounds.area() }

// Returns the piece as rectangles, with no seams in it if it's a plain one.
pub fn Cut.parts(self) -> List<Rect> {
  if @is_notched() { @shape.parts } else { [@bounds] }
}

// A cut's number is its position in `cuts` plus one, and they're in reading order.
pub type Layout {
  pub readonly whole_tiles: Int,
  pub readonly cuts: List<Cut>,
  pub readonly tile_area: Int,
  pub readonly grout_area: Int,
}

// Returns the pieces of a tile that lie on the floor. A thin wall can leave more than one.
fn trim(tile: Rect, floor: Region) -> List<Cut> {
  claim every point: Point {
    result.count(cut => cut.shape.has(point)) == Int(tile.has(point) and floor.has(point))
  }

  floor.within(tile).pieces().map(shape => Cut(tile, shape))
}

// Returns the cuts in no particular order. A tile that's partly on the floor has to cross its rim,
// so this only looks there, and is quick enough to try at hundreds of offsets.
pub fn find_cuts(site: Site, pattern: Pattern) -> List<Cut> {
  var seen = Set<Slot>(), cuts = List<Cut>()
  for strip in site.rim {
    pattern.each_slot(strip, slot => {
      tile = pattern.tile_in(slot)
      if tile.overlaps(strip) and not seen.has(slot) {
        seen.add(slot)
        cuts.append(trim(tile, site.floor))
      }
    })
  }

  cuts
}

pub fn Layout.new(site: Site, pattern: Pattern) -> Layout {
  claim result.tile_area + result.grout_area == site.floor.area()

  var whole_tiles = 0, grout_area = 0
  if site.floor.bounds() is some(bounds) {
    pattern.each_slot(bounds, slot => {
      tile = pattern.tile_in(slot)
      on_floor = site.floor.area_in(tile)
      if on_floor == tile.area() { whole_tiles += 1 }
      grout_area += site.floor.area_in(pattern.cell(slot)) - on_floor
    })
  }

  cuts = find_cuts(site, pattern).sorted_by(cut => (cut.bounds.top, cut.bounds.left))
  whole_area = whole_tiles * pattern.tile.length * pattern.tile.width
  tile_area = whole_area + cuts.sum(cut => cut.shape.area())

  // The cuts and the whole tiles were found separately, so this would catch a missed piece.
  if tile_area + grout_area != site.floor.area() { panic("the layout doesn't cover the floor") }
  Layout { whole_tiles, cuts, tile_area, grout_area }
}
