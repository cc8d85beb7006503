import ./life/staging { after_theft_of, empty_terrace, run_until, run_until_held_by, stand }
import ./life/troop

test "a clap in mid-haggle gets the camera back for nothing, and the monkey learns no price" {
  var world = after_theft_of(:camera)
  market.stock(edit world.ledger, :north_stall, 12)
  run_until(edit world, 40, now => now.monkeys[0].task is :haggling(_))
  (thief, pocket) = (world.monkeys[0].body.at, world.ledger.fruit_in(:visitor(0)))
  clap(edit world, thief + vec2(2, 0))
  expect world.ledger.belongings[0].holder == :ground

  world.run(2)
  expect world.monkeys[0].body.at.x < thief.x - 10
  run_until_held_by(edit world, 5, :visitor(0))
  expect world.ledger.fruit_in(:visitor(0)) == pocket
  expect world.monkeys[0].memory.recall(:camera) == []
}

test "a monkey that's clapped at on its way home still gets there with all its fruit" {
  var world = after_theft_of(:camera)
  market.stock(edit world.ledger, :north_stall, 12)
  run_until(edit world, 40, now => now.monkeys[0].task == :bringing_fruit)
  won = world.ledger.fruit_in(:monkey(0))
  clap(edit world, world.monkeys[0].body.at)
  expect won > 0 and world.ledger.fruit_in(:monkey(0)) == won
  run_until(edit world, 15, now => now.ledger.fruit_in(troop.hoard_of(:flame)) == won)
}

test "a clap that's out of earshot changes nothing" {
  var world = after_theft_of(:hat)
  clap(edit world, world.monkeys[0].body.at + vec2(20, 0))
  expect world.monkeys[0].task == :fleeing(0)
}

test "a clap among the leaves brings down a trophy" {
  var world = after_theft_of(:hat)
  world.visitors[0].begin(:at_home, 9999)
  run_until_held_by(edit world, 30, :tree(0))
  clap(edit world, terrace.Gang.flame.tree - vec2(0, 16))
  expect world.ledger.belongings[0].holder == :ground
}

test "crates go to the nearest stall until it's full" {
  var world = empty_terrace()
  expect List.filled_by(4, _ => stock(edit world, vec2(140, 50))) == [true, true, true, false]
  expect terrace.stalls.map(stall => world.ledger.fruit_in(market.purse_of(stall))) == [0, 0, 36]
}

test "a gift goes to the nearest visitor who hasn't got one" {
  var world = empty_terrace()
  stand(edit world, 0, vec2(100, 50), :hat)
  stand(edit world, 1, vec2(110, 50), :camera)
  stand(edit world, 2, vec2(150, 50), :camera)
  expect give(edit world, vec2(100, 47), :hat) and world.ledger.owns(1, :hat)
  expect not give(edit world, vec2(100, 47), :hat)
  expect give(edit world, vec2(100, 47), :crown) and world.ledger.owns(0, :crown)
}
