fn typed_into(take form: Form, texts: [Str]) -> Plan {
  for at, text in texts { form.fields[at].typed = text }
  form.applied_to(Plan.sample())
}

test "each field sets its own value" {
  plan = typed_into(Form.for_tiles(Plan.sample()), [
    "100", "450", "4", "5", "6", "7", "9", "-10", " 11 ", "50",
  ])
  tile = Tile { length: 450, width: 100 }
  expect plan.pattern == Pattern { style: :straight, tile, grout: 4, start_x: -10, start_y: 11 }
  expect (plan.saw.kerf, plan.min_width, plan.spares_percent, plan.tiles_per_box) == (5, 6, 7, 9)
  expect plan.wall_gap == 50
}

test "an empty form changes nothing" (plan: Plan) {
  expect Form.for_tiles(plan).applied_to(plan) == plan
  for index, shape in plan.shapes { expect Form.for_shape(index, shape).applied_to(plan) == plan }
}

test "a number that's out of range, or isn't whole, is refused" {
  text = each("19", "3601", "30.5", "30 cm", "99999999999999999999")
  expect typed_into(Form.for_tiles(Plan.sample()), [text]) fails Refused {
    message: "Tile length: type a whole number from 20 to 3600.",
  }
}

test "the gap at walls is from 0 to 50" {
  var form = Form.for_tiles(Plan.sample())
  form.fields[9].typed = "0"
  expect form.applied_to(Plan.sample()).wall_gap == 0
  form.fields[9].typed = each("-1", "51", "6.5")
  expect form.applied_to(Plan.sample()) fails Refused {
    message: "Gap at walls: type a whole number from 0 to 50.",
  }
}

test "a shape has to end on the plan" {
  form = Form.for_shape(0, Plan.sample().shapes[0])
  expect typed_into(form, ["20000"]).shapes[0].width == 20_000
  expect typed_into(form, ["20000", "", "1"]) fails Refused { .. }
}
