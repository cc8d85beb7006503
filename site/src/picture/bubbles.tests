import shading { direction }
import ../life/market
import ../life/staging { after_theft_of, run_until }

test "a victim has an alarm overhead, and a thread that leads to the thief" {
  var world = after_theft_of(:hat)
  world.run(1)
  (owner, thief) = (world.visitors[0].body.at, world.monkeys[0].body.at)
  shapes = all(world, 0).flat_map(sketch => sketch.shapes)
  expect shapes.any(
    shape => shape.color.rgb() == alarm and distance(shape.center, owner - vec2(0, 9.6)) < 1
  )

  // Each piece begins where the last one ended.
  var reached = owner - vec2(0, 2.6)
  for piece in threads(world).flat_map(sketch => sketch.shapes) {
    if piece.form is not :limb(_) or piece.color.rgb() != thread_color { continue }
    half_length = piece.along * (piece.half.x - piece.half.y)
    expect distance(piece.center - half_length, reached) < 0.01
    reached = piece.center + half_length
  }

  expect distance(reached, thief - vec2(0, 2.6)).is_near(4, 0.01)
}

test "a thread keeps off the thief's paws and face, wherever the owner is" {
  var world = after_theft_of(:camera)
  thief = world.monkeys[0].body.at
  world.visitors[0].body.at = thief + direction(F32(each(0..24)) * 0.262) * F32(each(6, 30, 120))
  for piece in threads(world).flat_map(sketch => sketch.shapes) {
    half_length = piece.along * (piece.half.x - piece.half.y)
    for end in [piece.center - half_length, piece.center + half_length] {
      expect distance(end, thief - vec2(0, 2.6)) - piece.half.y > 3
    }
  }
}

test "there's no thread during a haggle, or once the owner has given up" {
  var world = after_theft_of(:hat)
  expect threads(world).size == 1
  if each(true, false) {
    market.stock(edit world.ledger, :north_stall, 3)
    run_until(edit world, 40, now => now.monkeys[0].task is :haggling(_))
  } else {
    world.visitors[0].begin(:strolling)
  }

  expect threads(world).is_empty()
}
