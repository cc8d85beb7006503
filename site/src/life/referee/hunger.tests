// Checks that only time makes a monkey hungrier, since hunger sets its price.
import ../world { World }
import ./snapshot { Snapshot }

// A monkey goes from full to starving in 90 seconds, and a fruit takes a fifth of that off.
const hunger_per_tick: F32 = 1.0 / (90.0 * 60.0)
const meal: F32 = 0.2

// This is a little more than an F32's rounding.
const slack: F32 = 2e-7

pub fn check_tick(before: Snapshot, world: World) {
  var meals = 0
  for id, monkey in world.monkeys {
    was = before.monkeys[id]
    var appetite = if monkey.number == was.number {
      min(was.appetite + hunger_per_tick, 1)
    } else {
      0.4
    }

    if monkey.task == :eating and monkey.wait > was.wait {
      appetite = max(appetite - meal, 0)
      meals += 1
    }

    expect monkey.appetite.is_near(appetite, slack)
  }

  expect meals == world.ledger.eaten - before.ledger.eaten
}

test "only time adds to hunger, even in a gang that's doing well" {
  set_time_limit(2m)
  var world = World(1), has_prospered = false
  for _ in 0..300 * 60 {
    before = Snapshot(world)
    world.step()
    check_tick(before, world)
    if world.renown.any(gang => gang.takings > 40) { has_prospered = true }
  }

  expect has_prospered and world.ledger.eaten > 50 and world.births > 15
}
