// An endless pattern of tiles.
//
// A *cell* is a tile with the grout along two of its sides, so cells touch and fill the plane. A
// *course* is a line of cells that repeat at an even step: a row, or one diagonal of a herringbone.
// The arithmetic is done on the *flat* pattern, which isn't turned and starts at (0, 0).
import ./geometry { Point, Rect, are_apart }
import ./room { Position }

// These cover everything from a mosaic to a slab.
pub const min_side = 20
pub const max_side = 3600
pub const max_joint = 50

pub type TileSide = Int where min_side <= it <= max_side
pub type Joint = Int where 0 <= it <= max_joint

pub data Tile { length: TileSide, width: TileSide } where width <= length

pub table Style | title: Str {
  straight      | "straight"
  staggered     | "staggered 1/2"
  thirds        | "staggered 1/3"
  herringbone   | "herringbone"
}

// How many courses it takes for a pattern to start again.
pub table courses_per_repeat(style: Style) -> Int {
  :straight                  => 1
  :staggered or :herringbone => 2
  :thirds                    => 3
}

// `start` is the top left corner of the first tile, whose length runs across the plan, or down it
// if the pattern is turned.
pub data Pattern {
  style: Style,
  tile: Tile,
  grout: Joint,
  is_turned: Bool = false,
  start_x: Position = 0,
  start_y: Position = 0,
}

// Even with the smallest tile, this reaches 2 km from the start.
type Index = Int where -100_000 <= it <= 100_000

// Names one tile of a pattern. The first tile is at place 0 of course 0.
pub data Slot { course: Index, place: Index }

// The numbers from `first` to `last`, both included.
data Span { first: Int, last: Int }

fn Span.has(self, number: Int) -> Bool { @first <= number <= @last }

// Returns none if the starting point would leave the plan.
pub fn Pattern.slid(self, dx: Int, dy: Int) -> Pattern? {
  Pattern {
    ..self,
    start_x: try Position.of(@start_x + dx),
    start_y: try Position.of(@start_y + dy),
  }
}

fn Pattern.long(self) -> Int { @tile.length + @grout }
fn Pattern.short(self) -> Int { @tile.width + @grout }

// Returns the cell at place 0 of a course.
fn Pattern.course_start(self, course: Index) -> Rect {
  long = @long()
  short = @short()
  match @style {
    :straight => Rect(0, course * short, long, short)
    :staggered => Rect(course.floor_mod(2) * long / 2, course * short, long, short)
    :thirds => Rect(course.floor_mod(3) * long / 3, course * short, long, short)
    :herringbone => {
      // A course of lying tiles and one of standing tiles make a pair.
      shift = course.floor_div(2) * long
      if course.floor_mod(2) == 0 {
        Rect(shift, -shift, long, short)
      } else {
        Rect(shift + long, short - long - shift, short, long)
      }
    }
  }
}

fn Pattern.flat_cell(self, slot: Slot) -> Rect {
  first = @course_start(slot.course)
  if @style is :herringbone {
    first.moved(slot.place * @short(), slot.place * @short())
  } else {
    first.moved(slot.place * @long(), 0)
  }
}

fn Pattern.flat_slot_at(self, point: Point) -> Slot {
  claim @flat_cell(result).has(point)

  long = @long()
  short = @short()
  if @style is not :herringbone {
    course = point.y.floor_div(short)
    return Slot { course, place: (point.x - @course_start(course).left).floor_div(long) }
  }

  pair = (point.x - point.y + short).floor_div(2 * long)
  lying = Slot { course: 2 * pair, place: (point.y + pair * long).floor_div(short) }
  from_left = point.x - pair * long - lying.place * short
  if 0 <= from_left < long { return lying }

  standing_pair = if from_left < 0 { pair - 1 } else { pair }
  place = (point.x - standing_pair * long - long).floor_div(short)
  Slot { course: 2 * standing_pair + 1, place }
}

// Turns a rectangle of the flat pattern clockwise if need be, and slides it to the starting point.
fn Pattern.to_plan(self, flat: Rect) -> Rect {
  if not @is_turned { return flat.moved(@start_x, @start_y) }
  Rect(@start_x + @tile.width - flat.bottom, @start_y + flat.left, flat.height(), flat.width())
}

fn Pattern.to_flat(self, rect: Rect) -> Rect {
  if not @is_turned { return rect.moved(-@start_x, -@start_y) }
  Rect(rect.top - @start_y, @start_x + @tile.width - rect.right, rect.height(), rect.width())
}

pub fn Pattern.cell(self, slot: Slot) -> Rect { @to_plan(@flat_cell(slot)) }

pub fn Pattern.tile_in(self, slot: Slot) -> Rect {
  claim @cell(slot).contains(result)
  claim max(result.width(), result.height()) == @tile.length
  claim min(result.width(), result.height()) == @tile.width
  claim @cell(slot).width() == result.width() + @grout
  claim @cell(slot).height() == result.height() + @grout

  cell = @flat_cell(slot)
  @to_plan(Rect { ..cell, right: cell.right - @grout, bottom: cell.bottom - @grout })
}

pub fn Pattern.slot_at(self, point: Point) -> Slot {
  // The cells leave no point bare.
  claim @cell(result).has(point)

  flat = @to_flat(Rect(point.x, point.y, 1, 1))
  @flat_slot_at(Point { x: flat.left, y: flat.top })
}

pub proof fn cells_never_overlap(pattern: Pattern, a: Slot, b: Slot) {
  require a != b

  claim not pattern.cell(a).overlaps(pattern.cell(b))

  long = pattern.long()
  short = pattern.short()
  steps_are_apart(a.course, b.course, short)
  steps_are_apart(a.place, b.place, short)
  steps_are_apart(a.place, b.place, long)
  steps_are_apart(a.course.floor_div(2), b.course.floor_div(2), long)
}

pub proof fn tiles_are_a_joint_apart(pattern: Pattern, a: Slot, b: Slot) {
  require a != b

  claim are_apart(pattern.tile_in(a), pattern.tile_in(b), pattern.grout)

  cells_never_overlap(pattern, a, b)
}

proof fn steps_are_apart(a: Int, b: Int, step: Int) {
  require step > 0

  claim if a < b { a * step + step <= b * step }
  claim if b < a { b * step + step <= a * step }
}

// Returns the courses that may reach into an area of the plan.
fn Pattern.courses(self, area: Rect) -> Span {
  claim every slot: Slot {
    if @cell(slot).overlaps(area) { result.has(slot.course) }
  }

  flat = @to_flat(area)
  if @style is not :herringbone {
    return steps_between(flat.top - @short(), flat.bottom, @short())
  }

  // Each pair of courses keeps to a band of x - y.
  band = 2 * @long()
  pairs = steps_between(flat.left - flat.bottom - band, flat.right - flat.top + @short(), band)
  prove every slot: Slot {
    if @flat_cell(slot).overlaps(flat) { pairs.has(slot.course.floor_div(2)) }
  }

  Span { first: 2 * pairs.first, last: 2 * pairs.last + 1 }
}

// Returns the places in one of those courses whose cells may reach into the area.
fn Pattern.places(self, course: Index, area: Rect) -> Span {
  claim every place: Index {
    if @cell(Slot { course, place }).overlaps(area) { result.has(place) }
  }

  flat = @to_flat(area)
  first = @course_start(course)
  if @style is not :herringbone {
    return steps_between(flat.left - first.right, flat.right - first.left, @long())
  }

  steps_between(
    max(flat.left - first.right, flat.top - first.bottom),
    min(flat.right - first.left, flat.bottom - first.top),
    @short(),
  )
}

// Returns the numbers of steps that go further than `low`, and not as far as `high`.
fn steps_between(low: Int, high: Int, step: Int) -> Span {
  require step > 0

  claim every count: Int { result.has(count) == (low < count * step < high) }

  Span { first: low.floor_div(step) + 1, last: (high - 1).floor_div(step) }
}

// Visits, once each, all the slots whose cells reach into the area.
pub fn Pattern.each_slot(self, area: Rect, visit: fn(Slot)) {
  courses = @courses(area)
  for course in courses.first..=courses.last {
    places = @places(course, area)
    for place in places.first..=places.last { visit(Slot { course, place }) }
  }
}

// Returns the slots whose tiles overlap any of the areas.
pub fn Pattern.slots_over(self, areas: [Rect]) -> Set<Slot> {
  claim every slot: Slot {
    result.has(slot) == any area in areas { @tile_in(slot).overlaps(area) }
  }

  var slots = Set<Slot>()
  for area in areas { @add_slots_over(area, edit slots) }
  slots
}

// This doesn't use `each_slot`, since a closure's invariant can't say which slots are done.
fn Pattern.add_slots_over(self, area: Rect, edit slots: Set<Slot>) {
  claim every slot: Slot {
    slots.has(slot) == ((old slots).has(slot) or @tile_in(slot).overlaps(area))
  }

  courses = @courses(area)
  for course in courses.first..courses.last + 1 {
    invariant every slot: Slot {
      slots.has(slot)
        == ((old slots).has(slot) or (slot.course < course and @tile_in(slot).overlaps(area)))
    }

    @add_course_over(course, area, edit slots)
  }
}

fn Pattern.add_course_over(self, course: Index, area: Rect, edit slots: Set<Slot>) {
  claim every slot: Slot {
    slots.has(slot)
      == ((old slots).has(slot) or (slot.course == course and @tile_in(slot).overlaps(area)))
  }

  places = @places(course, area)
  for place in places.first..places.last + 1 {
    invariant every slot: Slot {
      slots.has(slot)
        == ((old slots).has(slot)
          or (slot.course == course and slot.place < place and @tile_in(slot).overlaps(area)))
    }

    next = Slot { course, place }
    if @tile_in(next).overlaps(area) { slots.add(next) }
  }
}
