import shading { Vec2 }
import ../life/staging { after_theft_of, run_until }
import ../life/terrace { Gang }

// Where the camera is drawn, which is the only thing with a silver lens.
fn lenses(world: World) -> List<Vec2> {
  all(world, 0)
    .flat_map(sketch => sketch.shapes)
    .filter(shape => shape.form == :oval and shape.color.rgb() == belongings.silver)
    .map(shape => shape.center)
}

test "a camera is drawn once, in its thief's paws and then in the tree" {
  var world = after_theft_of(:camera)
  run_until(edit world, 20, now => now.monkeys[0].task == :hanging_up(0))
  [held] = lenses(world) else panic("there's one camera")
  expect terrace.distance(held, world.monkeys[0].body.at) < 4.5

  run_until(edit world, 20, now => now.strays.has(0))
  [hung] = lenses(world) else panic("there's one camera")
  expect terrace.distance(hung, Gang.flame.tree - vec2(0, 14)) < 12
    and hung.y < Gang.flame.tree.y - 9
}
