import ../life/market
import ../life/staging { after_theft_of, run_until }

// The red dots on every tag. An owner's alarm is red too, and much larger.
fn dots_in(world: World) -> Int {
  all(world, 0)
    .flat_map(sketch => sketch.shapes)
    .count(shape => shape.color.rgb() == alarm and shape.half.x < 1)
}

test "a victim has an alarm overhead, and a thread that leads to the thief" {
  var world = after_theft_of(:hat)
  world.run(1)
  (owner, thief) = (world.visitors[0].body.at, world.monkeys[0].body.at)
  shapes = all(world, 0).flat_map(sketch => sketch.shapes)
  expect shapes.any(
    shape => shape.color.rgb() == alarm and distance(shape.center, owner - vec2(0, 9.6)) < 1
  )

  dots = shapes.filter(shape => shape.color.rgb() == white)
  expect distance(dots[0].center, owner) < 4 and distance(dots[dots.size - 1].center, thief) < 6
}

// A full monkey that has never seen a crown asks 3 and would refuse twice, but it's offered 6.
fn stolen_crown() -> World {
  var world = after_theft_of(:crown)
  (world.monkeys[0].appetite, world.visitors[0].attachment) = (0, 0)
  market.stock(edit world.ledger, :north_stall, 12)
  world
}

test "a tag has its red dots while the thief waits, and none once it's offered enough" {
  var world = stolen_crown()
  run_until(edit world, 10, now => now.monkeys[0].task is :waiting(_))
  while_waiting = dots_in(world)
  run_until(edit world, 40, now => now.monkeys[0].task is :haggling(_))
  expect (while_waiting, dots_in(world)) == (2, 0)
}
