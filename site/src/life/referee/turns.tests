// Checks that everyone gets one whole turn in each tick: their clock moves once, and so do their
// legs.
import ../ticker { tick }
import ../walker { Walker }
import ../world { World }
import ./snapshot { Snapshot }

pub fn check_tick(before: Snapshot, world: World) {
  for id, visitor in world.visitors {
    was = before.visitors[id]
    is_robbed = visitor.errand is :startled(_) and visitor.errand != was.errand
    if not is_robbed { expect visitor.jumpy_for == was.jumpy_for - tick }
    if visitor.errand == was.errand and visitor.errand != :at_home {
      check_stride(was.body, visitor.body)
    }
  }

  for id, monkey in world.monkeys {
    was = before.monkeys[id]
    expect monkey.age == if monkey.number == was.number { was.age + tick } else { 0 }
    if monkey.task == was.task and monkey.task is not :haggling(_) {
      check_stride(was.body, monkey.body)
    }
  }
}

fn check_stride(was: Walker, now: Walker) { expect now.walked == was.walked + now.speed() * tick }

test "every visitor and monkey gets one turn in each tick" {
  set_time_limit(2m)
  var world = World(1)
  for _ in 0..120 * 60 {
    before = Snapshot(world)
    world.step()
    check_tick(before, world)
  }
}
