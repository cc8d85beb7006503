import ../life/market
import ../life/staging { after_theft_of, run_until_held_by }
import ./figures

test "in an exchange, just the bananas that were paid fly from the owner to the monkey" {
  var world = after_theft_of(:camera)
  market.stock(edit world.ledger, :north_stall, 12)
  run_until_held_by(edit world, 40, :visitor(0))
  for _ in 0..20 { world.step() }

  shapes = all(world, 0).flat_map(sketch => sketch.shapes)
  bananas = shapes.filter(shape => shape.form == :crescent)
  (owner, thief) = (world.visitors[0].body.at.x, world.monkeys[0].body.at.x)
  expect bananas.size == world.ledger.fruit_in(:monkey(0)) and bananas.size > 0
  expect bananas.all(banana => min(owner, thief) < banana.center.x < max(owner, thief))

  // The camera is in the air too, and not yet around its owner's neck.
  held = figures.all(world, 0).flat_map(sketch => sketch.shapes)
  expect shapes.any(shape => shape.color.rgb() == belongings.silver)
  expect not held.any(shape => shape.color.rgb() == belongings.silver)
}
