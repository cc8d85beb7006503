import shading { Vec2, vec2 }
import ../life/crazes
import ../life/staging {
  after_theft_of, empty_terrace, lull_monkeys, run_until, run_until_held_by, stand, steal,
}
import ../rules/kinds { Kind }
import ../life/terrace { Gang }

// Where the camera is drawn, which is the only thing with a silver lens.
fn lenses(world: World) -> List<Vec2> {
  all(world, 0)
    .flat_map(sketch => sketch.shapes)
    .filter(shape => shape.form == :oval and shape.color.rgb() == belongings.silver)
    .map(shape => shape.center)
}

test "a camera is drawn once, in its thief's paws and then in the tree" {
  var world = after_theft_of(:camera)
  run_until(edit world, 20, now => now.monkeys[0].task == :hanging_up(0))
  [held] = lenses(world) else panic("there's one camera")
  expect terrace.distance(held, world.monkeys[0].body.at) < 4.5

  run_until(edit world, 20, now => now.strays.has(0))
  [hung] = lenses(world) else panic("there's one camera")
  expect terrace.distance(hung, Gang.flame.tree - vec2(0, 14)) < 12
    and hung.y < Gang.flame.tree.y - 9
}

fn sparkles(world: World) -> List<Vec2> {
  (all(world, 0) + effects.all(world, 0))
    .flat_map(sketch => sketch.shapes)
    .filter(shape => shape.form == :star and shape.color.rgb() == belongings.sparkle)
    .map(shape => shape.center)
}

test "only the kind that's in a craze sparkles, and only while the craze lasts" {
  var world = empty_terrace()
  for id, kind in Kind.all { stand(edit world, id, vec2(20 + F32(id) * 20, 60), kind) }
  world.run(1)
  for id, kind in Kind.all {
    crazes.start(edit world, kind)
    expect sparkles(world).size == 2
    expect sparkles(world).all(at => terrace.distance(at, world.visitors[id].middle()) < 9)
  }

  crazes.end(edit world)
  expect sparkles(world) == []
}

test "a stolen camera sparkles all the way round just if it was snatched in a craze" {
  is_in_a_craze = each(true, false)
  var world = empty_terrace()
  stand(edit world, 0, vec2(56, 40), :camera)
  if is_in_a_craze { crazes.start(edit world, :camera) }
  steal(edit world, 0, 0)
  if is_in_a_craze { crazes.end(edit world) } else { crazes.start(edit world, :camera) }

  for holder in [Holder.monkey(0), :tree(0), :ground, :visitor(0)] {
    run_until_held_by(edit world, 121, holder)
    if holder is :tree(_) { lull_monkeys(edit world) }

    is_sparkling = if holder is :visitor(_) { not is_in_a_craze } else { is_in_a_craze }
    expect sparkles(world).size == if is_sparkling { 2 } else { 0 }
    expect sparkles(world).all(at => terrace.distance(at, lenses(world)[0]) < 2.5)
  }
}
