// Rectangles on a grid of whole millimeters. x grows to the right, and y grows down the plan.
//
// The point (x, y) stands for the square millimeter to the right of x and below y. So a rectangle
// has the points on its left and top sides, and not those on its right and bottom ones.

// A coordinate. The range is far wider than any plan, and keeps every area inside an Int.
pub type Mm = Int where -1_000_000_000 <= it <= 1_000_000_000

pub data Point { x: Mm, y: Mm }
pub data Rect { left: Mm, top: Mm, right: Mm, bottom: Mm } where left < right and top < bottom

// A way to go on the plan, named for the side that it leads to.
pub type Side = left | right | top | bottom

pub fn Point.toward(self, side: Side, steps: Int) -> Point {
  match side {
    :left => Point { ..self, x: @x - steps }
    :right => Point { ..self, x: @x + steps }
    :top => Point { ..self, y: @y - steps }
    :bottom => Point { ..self, y: @y + steps }
  }
}

// The other point is at most so many steps away across, and at most so many down.
pub spec fn Point.is_near(self, other: Point, steps: Int) -> Bool {
  -steps <= other.x - @x <= steps and -steps <= other.y - @y <= steps
}

pub fn Rect.new(left: Mm, top: Mm, width: Int, height: Int) -> Rect {
  Rect { left, top, right: left + width, bottom: top + height }
}

pub fn Rect.width(self) -> Int { @right - @left }
pub fn Rect.height(self) -> Int { @bottom - @top }
pub fn Rect.area(self) -> Int { @width() * @height() }
pub fn Rect.size_text(self) -> Text { "{@width()} × {@height()}" }
pub fn Rect.corner(self) -> Point { Point { x: @left, y: @top } }
pub fn Rect.middle(self) -> Point { Point { x: @left + @width() / 2, y: @top + @height() / 2 } }

pub fn Rect.has(self, point: Point) -> Bool {
  @left <= point.x < @right and @top <= point.y < @bottom
}

// Whether the point is just outside one of the rectangle's sides.
pub spec fn Rect.is_beside(self, point: Point) -> Bool {
  (@left <= point.x < @right and (point.y == @top - 1 or point.y == @bottom))
    or (@top <= point.y < @bottom and (point.x == @left - 1 or point.x == @right))
}

// How many steps it takes to get out of the rectangle, from a point in it.
pub fn Rect.steps_out(self, from: Point, side: Side) -> Int {
  match side {
    :left => from.x - @left + 1
    :right => @right - from.x
    :top => from.y - @top + 1
    :bottom => @bottom - from.y
  }
}

pub fn Rect.moved(self, dx: Int, dy: Int) -> Rect {
  Rect { left: @left + dx, top: @top + dy, right: @right + dx, bottom: @bottom + dy }
}

// Moves each side outward.
pub fn Rect.grown(self, by: Size) -> Rect {
  claim every point: Point {
    result.has(point) == any other: Point { point.is_near(other, by) and @has(other) }
  } by {
    nearest = Point { x: point.x.clamp(@left, @right - 1), y: point.y.clamp(@top, @bottom - 1) }
    prove @has(nearest) and result.has(point) == point.is_near(nearest, by)
  }

  Rect { left: @left - by, top: @top - by, right: @right + by, bottom: @bottom + by }
}

// Swaps x and y, so that code for rows also works for columns.
pub fn Rect.transposed(self) -> Rect {
  Rect { left: @top, top: @left, right: @bottom, bottom: @right }
}

pub fn Rect.contains(self, other: Rect) -> Bool {
  @left <= other.left and other.right <= @right and @top <= other.top and other.bottom <= @bottom
}

pub fn Rect.overlaps(self, other: Rect) -> Bool {
  @left < other.right and other.left < @right and @top < other.bottom and other.top < @bottom
}

// Whether the two share a length of side. Meeting at a corner isn't enough.
pub fn Rect.adjoins(self, other: Rect) -> Bool {
  @moved(1, 0).overlaps(other)
    or @moved(-1, 0).overlaps(other)
    or @moved(0, 1).overlaps(other)
    or @moved(0, -1).overlaps(other)
}

pub fn Rect.intersection(self, other: Rect) -> Rect? {
  claim every point: Point {
    (result is some(common) and common.has(point)) == (@has(point) and other.has(point))
  }

  if not @overlaps(other) { return none }
  Rect {
    left: max(@left, other.left),
    top: max(@top, other.top),
    right: min(@right, other.right),
    bottom: min(@bottom, other.bottom),
  }
}

// Returns the smallest rectangle that holds both.
pub fn Rect.hull(self, other: Rect) -> Rect {
  Rect {
    left: min(@left, other.left),
    top: min(@top, other.top),
    right: max(@right, other.right),
    bottom: max(@bottom, other.bottom),
  }
}

// A straight cut or joint of this width can pass between the two.
pub spec fn are_apart(a: Rect, b: Rect, width: Int) -> Bool {
  a.right + width <= b.left
    or b.right + width <= a.left
    or a.bottom + width <= b.top
    or b.bottom + width <= a.top
}

// How many of the rectangles lie on this point.
pub spec fn layers(rects: [Rect], point: Point) -> Int { rects.count(rect => rect.has(point)) }

// Returns what's left around the hole, as up to four rectangles.
pub fn Rect.minus(self, hole: Rect) -> List<Rect> {
  claim every point: Point {
    layers(result, point) == if @has(point) and not hole.has(point) { 1 } else { 0 }
  }

  common = @intersection(hole) else return [self]
  var rest = List<Rect>()
  if @top < common.top { rest.push(Rect { ..self, bottom: common.top }) }
  if @left < common.left {
    rest.push(Rect { ..common, left: @left, right: common.left })
  }

  if common.right < @right {
    rest.push(Rect { ..common, left: common.right, right: @right })
  }

  if common.bottom < @bottom { rest.push(Rect { ..self, top: common.bottom }) }
  rest
}

expect Rect(0, 0, 10, 10).intersection(Rect(10, 0, 10, 10)) is none
expect Rect(0, 0, 10, 10).minus(Rect(4, -5, 20, 20)) == [Rect(0, 0, 4, 10)]
expect Rect(0, 0, 10, 10).minus(Rect(4, 4, 2, 2)).sum(rect => rect.area()) == 96
