// Generated rooms seldom have a doorway in their middle, or one that takes up its whole wall, so
// these are drawn on purpose.
import ./plan { Plan }
import ./room { Shape }
import ./samples { SlabPlan, Small, shape, small_room }

pub type Opening =
  | in_outer_wall
  | in_partition_across
  | in_partition_down
  | whole_wall_across(Nudge, Nudge)
  | whole_wall_down(Nudge, Nudge)

// How far each end of a doorway is from the end of its wall.
pub type Nudge = Int where -1 <= it <= 1

pub data SmallDoorway { opening: Opening, left: Small, top: Small, width: Small, depth: Small }

fn SmallDoorway.shapes(self) -> List<Shape> {
  doorway = shape(:doorway, @left - 10, @top - 10, @width + 20, @depth + 20)
  match @opening {
    :in_outer_wall => [doorway]
    :in_partition_across => [shape(:wall, 0, doorway.top, 70, doorway.depth), doorway]
    :in_partition_down => [shape(:wall, doorway.left, 0, doorway.width, 55), doorway]
    :whole_wall_across(start, end) => [
      shape(:wall, 0, @top - 5, 70, @depth / 4 + 5),
      shape(:doorway, start, @top - 5, 70 + end - start, @depth / 4 + 5),
    ]
    :whole_wall_down(start, end) => [
      shape(:wall, @left * 5 / 4 - 5, 0, @width / 4 + 5, 55),
      shape(:doorway, @left * 5 / 4 - 5, start, @width / 4 + 5, 55 + end - start),
    ]
  }
}

// Returns the small plans with the doorways drawn in, either last or just after the first room.
pub fn with_doorways(slabs: SlabPlan, doorways: [SmallDoorway], are_last: Bool) -> List<Plan> {
  var plans = List<Plan>()
  for plan in [slabs.small.plan(), slabs.plan()] {
    // In the plain room, no other shape gets in the way of a doorway's ends.
    for room in [plan.shapes, small_room([])] {
      var shapes = copy room
      for doorway in doorways.first_items(3) {
        at = if are_last { shapes.size } else { 1 }
        shapes = shapes[..at] + doorway.shapes() + shapes[at..]
      }

      plans.push(Plan { ..plan, shapes })
    }
  }

  plans
}
