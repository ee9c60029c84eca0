// Typing exact measurements. This is where a typed number's range is checked.
import ./boxes { max_per_box, max_spares_percent }
import ./cutting { Saw }
import ./geometry { Rect }
import ./pattern { Pattern, Tile, max_joint, max_side, min_side }
import ./plan { Plan }
import ./room { Shape, max_distance, max_wall_gap }
import ./stock { max_kerf }

// A field that's left empty keeps its `present` value.
pub data Field { label: Text, present: Int, low: Int, high: Int, typed: Text = "" }

pub type Subject = tiles | shape(Size)
pub data Form { subject: Subject, title: Text, fields: List<Field>, problem: Text = "" }
pub data Refused { message: Text }

fn field(label: Str, present: Int, low: Int, high: Int) -> Field {
  Field { label, present, low, high }
}

fn position_field(label: Str, present: Int) -> Field {
  field(label, present, -max_distance, max_distance)
}

pub fn Form.for_tiles(plan: Plan) -> Form {
  tile = plan.pattern.tile
  fields: List<Field> = [
    field("Tile length", tile.length, min_side, max_side),
    field("Tile width", tile.width, min_side, max_side),
    field("Grout", plan.pattern.grout, 0, max_joint),
    field("Saw cut", plan.saw.kerf, 0, max_kerf),
    field("Sliver if under", plan.min_width, 0, max_side),
    field("Spares, %", plan.spares_percent, 0, max_spares_percent),
    field("Tiles in a box", plan.tiles_per_box, 1, max_per_box),
    position_field("Start, across", plan.pattern.start_x),
    position_field("Start, down", plan.pattern.start_y),
    field("Gap at walls", plan.wall_gap, 0, max_wall_gap),
  ]
  Form { subject: :tiles, title: "Tiles, in mm", fields }
}

pub fn Form.for_shape(index: Size, shape: Shape) -> Form {
  fields: List<Field> = [
    field("Width", shape.width, 1, 2 * max_distance),
    field("Depth", shape.depth, 1, 2 * max_distance),
    position_field("Left side at", shape.left),
    position_field("Top side at", shape.top),
  ]
  Form { subject: :shape(index), title: "The {shape.kind.name}, in mm", fields }
}

fn Field.value(self) -> Int {
  if @typed.is_blank() { return @present }
  if @typed.trim().to_int() is some(number) and @low <= number <= @high { return number }
  fail Refused { message: "{@label}: type a whole number from {@low} to {@high}." }
}

// Returns the plan with what was typed, or fails if any of it is out of range.
pub fn Form.applied_to(self, plan: Plan) -> Plan {
  var values = List<Int>()
  for each_field in @fields { values.push(each_field.value()) }
  match @subject {
    :tiles => with_tiles(plan, values)
    :shape(index) => with_shape(plan, index, values)
  }
}

fn with_tiles(plan: Plan, values: [Int]) -> Plan {
  [a, b, grout, kerf, min_width, spares_percent, tiles_per_box, start_x, start_y, wall_gap] =
    values else panic("these are the fields of Form.for_tiles")

  // Boxes give a tile's sides in either order.
  tile = Tile { length: max(a, b), width: min(a, b) }
  Plan {
    ..plan,
    pattern: Pattern { ..plan.pattern, tile, grout, start_x, start_y },
    saw: Saw { ..plan.saw, kerf },
    min_width,
    spares_percent,
    tiles_per_box,
    wall_gap,
  }
}

fn with_shape(take plan: Plan, index: Size, values: [Int]) -> Plan {
  [width, depth, left, top] = values else panic("these are the fields of Form.for_shape")
  plan.shapes[index] = Shape.from_rect(plan.shapes[index].kind, Rect(left, top, width, depth))
    else fail Refused { message: room.too_far }
  plan
}
