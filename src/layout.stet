// A pattern laid on a floor, clear of its gaps: the whole tiles, the cut pieces and the grout.
import ./geometry { Point, Rect, layers }
import ./pattern { Pattern, Slot, cells_never_overlap }
import ./region { Region }
import ./room { Site }

// One piece to cut. `tile` is where the whole tile would lie if no wall or gap were in its way.
pub type Cut { pub readonly tile: Rect, pub readonly shape: Region, pub readonly bounds: Rect }
  // `bounds` is what's listed and sawn, so it has to be the piece's true overall size.
  claim @shape.just_fits(@bounds)
  claim @tile.contains(@bounds)

fn Cut.new(tile: Rect, take shape: Region) -> Cut {
  proved require every point: Point {
    if shape.has(point) { tile.has(point) }
  }

  claim result.tile == tile and identical(result.shape, old shape)

  prove every part in shape.parts { tile.contains(part) } by {
    prove shape.has(part.corner())
    prove shape.has(Point { x: part.right - 1, y: part.bottom - 1 })
  }

  bounds = shape.bounds() else panic("a piece is never empty")
  Cut { tile, shape, bounds }
}

// Returns the left end of the piece's top row. If a notch takes the corner of `bounds`, it's to the
// right of that.
pub fn Cut.corner(self) -> Point {
  claim @shape.has(result)
  claim every point: Point {
    if @shape.has(point) {
      result.y < point.y or (result.y == point.y and result.x <= point.x)
    }
  }

  @shape.parts.min_by(part => (part.top, part.left))?.corner() else panic("a piece is never empty")
}

pub fn Cut.is_notched(self) -> Bool {
  // Comparing areas finds a notch quickly, and `covers` is what's proved to rule one out.
  @shape.parts.size > 1 and (@shape.area() < @bounds.area() or not @shape.covers(@bounds))
}

// Returns the piece as rectangles, with no seams in it if it's a plain one.
pub fn Cut.parts(self) -> List<Rect> {
  claim every point: Point { layers(result, point) == layers(@shape.parts, point) }

  if @is_notched() { @shape.parts } else { [@bounds] }
}

// A cut's number is its position in `cuts` plus one, and they're in reading order.
pub type Layout {
  pub readonly whole_tiles: Int,
  pub readonly cuts: List<Cut>,
  pub readonly tile_area: Int,
  pub readonly grout_area: Int,
}

// Returns the pieces of a tile that are laid. A thin wall or a gap can leave more than one.
fn trim(tile: Rect, tiled: Region) -> List<Cut> {
  claim every cut in result { cut.tile == tile }
  claim every point: Point {
    result.count(cut => cut.shape.has(point)) == Int(tile.has(point) and tiled.has(point))
  }

  shapes = tiled.within(tile).pieces()
  spec all = shapes

  // Without these two steps, the proof can take a long search.
  prove every point: Point {
    all.count(shape => shape.has(point)) == Int(tile.has(point) and tiled.has(point))
  }

  // A piece that had a point outside the tile would be counted there.
  prove every shape in all {
    every point: Point {
      if shape.has(point) { tile.has(point) }
    }
  }

  var cuts = List<Cut>()
  for at, shape in take shapes {
    invariant every point: Point {
      cuts.count(cut => cut.shape.has(point)) == all[..at].count(done => done.has(point))
    }

    cuts.push(Cut(tile, shape))
  }

  cuts
}

spec fn pieces_on(cuts: [Cut], point: Point) -> Int { cuts.count(cut => cut.shape.has(point)) }

spec fn is_in_pattern(cut: Cut, pattern: Pattern) -> Bool {
  any slot: Slot { cut.tile == pattern.tile_in(slot) }
}

fn trim_all(slots: Set<Slot>, tiled: Region, pattern: Pattern) -> List<Cut> {
  claim every cut in result { is_in_pattern(cut, pattern) }
  claim every point: Point {
    pieces_on(result, point) == Int(
      tiled.has(point) and any slot: Slot { slots.has(slot) and pattern.tile_in(slot).has(point) }
    )
  }

  var cuts = List<Cut>()
  for slot in slots {
    invariant every point: Point {
      pieces_on(cuts, point) == Int(
        tiled.has(point) and any done: Slot {
          slots.has(done) and not _rest.has(done) and pattern.tile_in(done).has(point)
        }
      )
    }

    tile = pattern.tile_in(slot)
    prove every other: Slot {
      if other != slot { not pattern.tile_in(other).overlaps(tile) }
    } by {
      cells_never_overlap(pattern, other, slot)
    }

    cuts.append(trim(tile, tiled))
  }

  cuts
}

spec fn overhangs(tile: Rect, tiled: Region) -> Bool {
  any point: Point { tile.has(point) and not tiled.has(point) }
}

spec fn needs_piece(tiled: Region, pattern: Pattern, point: Point) -> Bool {
  tiled.has(point) and any slot: Slot {
    pattern.tile_in(slot).has(point) and overhangs(pattern.tile_in(slot), tiled)
  }
}

// There's one piece wherever the tiled floor has a tile that can't be laid whole, and none anywhere
// else.
pub spec fn are_cuts_for(cuts: [Cut], tiled: Region, pattern: Pattern) -> Bool {
  (every cut in cuts { is_in_pattern(cut, pattern) }) and every point: Point {
    pieces_on(cuts, point) == Int(needs_piece(tiled, pattern, point))
  }
}

// Returns the cuts in no particular order. A tile that's partly on the tiled floor has to cross its
// rim, so this only looks there, and is quick enough to try at hundreds of offsets.
pub fn find_cuts(site: Site, pattern: Pattern) -> List<Cut> {
  claim are_cuts_for(result, site.tiled, pattern)

  slots = pattern.slots_over(site.tiled_rim)
  prove every slot: Slot {
    every point: Point {
      if pattern.tile_in(slot).has(point) and site.tiled.has(point) {
        slots.has(slot) == overhangs(pattern.tile_in(slot), site.tiled)
      }
    }
  } by {
    rim_finds_overhangs(site, pattern.tile_in(slot))
  }

  trim_all(slots, site.tiled, pattern)
}

proof fn rim_finds_overhangs(site: Site, tile: Rect) {
  claim every point: Point {
    if tile.has(point) and site.tiled.has(point) {
      overhangs(tile, site.tiled) == any segment in site.tiled_rim { tile.overlaps(segment) }
    }
  }

  prove every segment in site.tiled_rim {
    if tile.overlaps(segment) { overhangs(tile, site.tiled) }
  } by {
    corner = Point { x: max(tile.left, segment.left), y: max(tile.top, segment.top) }
    prove segment.has(corner) and tile.has(corner)
    prove not site.tiled.has(corner)
  }

  prove every inside: Point {
    if tile.has(inside) and site.tiled.has(inside) and overhangs(tile, site.tiled) {
      any segment in site.tiled_rim { tile.overlaps(segment) }
    }
  } by {
    prove every outside: Point {
      if tile.has(outside) and not site.tiled.has(outside) {
        any segment in site.tiled_rim { tile.overlaps(segment) }
      }
    } by {
      region.crosses_rim(site.tiled, site.tiled_rim, tile, inside, outside)
    }
  }
}

pub fn Layout.new(site: Site, pattern: Pattern) -> Layout {
  claim are_cuts_for(result.cuts, site.tiled, pattern)
  claim result.tile_area
    == result.whole_tiles * pattern.tile.length * pattern.tile.width
      + result.cuts.sum(cut => cut.shape.area())
  claim result.tile_area + result.grout_area + site.gap_area() == site.floor.area()

  var whole_tiles = 0, grout_area = 0
  if site.tiled.bounds() is some(bounds) {
    pattern.each_slot(bounds, slot => {
      tile = pattern.tile_in(slot)
      laid = site.tiled.area_in(tile)
      if laid == tile.area() { whole_tiles += 1 }
      grout_area += site.tiled.area_in(pattern.cell(slot)) - laid
    })
  }

  cuts = find_cuts(site, pattern).sorted_by(cut => (cut.bounds.top, cut.bounds.left))
  whole_area = whole_tiles * pattern.tile.length * pattern.tile.width
  tile_area = whole_area + cuts.sum(cut => cut.shape.area())

  // The cuts and the whole tiles were found separately, so this would catch a missed piece.
  if tile_area + grout_area != site.tiled.area() { panic("the layout doesn't cover the floor") }
  Layout { whole_tiles, cuts, tile_area, grout_area }
}
