import ../life/staging { after_theft_of }

test "a victim has an alarm overhead, and a thread that leads to the thief" {
  var world = after_theft_of(:hat)
  world.run(1)
  (owner, thief) = (world.visitors[0].body.at, world.monkeys[0].body.at)
  shapes = all(world, 0).flat_map(sketch => sketch.shapes)
  expect shapes.any(
    shape => shape.color.rgb() == alarm and distance(shape.center, owner - vec2(0, 9.6)) < 1
  )

  dots = shapes.filter(shape => shape.color.rgb() == white)
  expect distance(dots[0].center, owner) < 4 and distance(dots[dots.size - 1].center, thief) < 6
}
