// How many boxes to buy.

pub const max_spares_percent = 100
pub const max_per_box = 10_000

pub type SparesPercent = Int where 0 <= it <= max_spares_percent
pub type TilesPerBox = Int where 1 <= it <= max_per_box

pub data Order { tiles: Size, spares: Int, boxes: Int }

pub fn order_for(tiles: Size, spares_percent: SparesPercent, per_box: TilesPerBox) -> Order {
  // The spares are rounded up to a whole tile, and then the boxes to a whole box.
  claim result.tiles == tiles
  claim (result.spares - 1) * 100 < tiles * spares_percent <= result.spares * 100
  claim (result.boxes - 1) * per_box < tiles + result.spares <= result.boxes * per_box

  // The tiler never runs short, and rounding twice never costs a box.
  claim result.boxes * per_box * 100 >= tiles * (100 + spares_percent)
  claim (result.boxes - 1) * per_box * 100 < tiles * (100 + spares_percent)

  spares = (tiles * spares_percent).ceil_div(100)
  Order { tiles, spares, boxes: (tiles + spares).ceil_div(per_box) }
}

expect order_for(100, 10, 10) == Order { tiles: 100, spares: 10, boxes: 11 }
expect order_for(101, 10, 10) == Order { tiles: 101, spares: 11, boxes: 12 }
expect order_for(10, 1, 10).boxes == 2
expect order_for(0, 10, 10).boxes == 0
