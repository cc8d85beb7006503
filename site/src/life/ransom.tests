import ../rules/helpers { trade_of }
import ./staging { after_theft_of, run_until, run_until_held_by }

// Monkey 0 has the spectacles of visitor 0, who would give six fruits for them.
fn stolen_spectacles(stock: Size) -> World {
  var world = after_theft_of(:spectacles)
  (world.visitors[0].attachment, world.visitors[0].patience) = (0, 1)
  world.monkeys[0].appetite = 0
  for stall in terrace.stalls {
    while world.ledger.eat(market.purse_of(stall)) {}
  }

  market.stock(edit world.ledger, :north_stall, stock)
  world
}

test "the owner fetches fruit and pays, and the monkey remembers and takes it home" {
  var world = stolen_spectacles(20)
  world.monkeys[0].memory.remember(trade_of(:spectacles, 3))
  run_until(edit world, 40, now => now.ledger.belongings[0].holder != :monkey(0))
  expect world.ledger.belongings[0].holder == :visitor(0)
  expect (world.ledger.fruit_in(:monkey(0)), world.ledger.fruit_in(:visitor(0))) == (5, 1)
  expect world.monkeys[0].memory.recall(:spectacles) == [3, 5]

  run_until(edit world, 10, now => now.ledger.fruit_in(troop.hoard_of(:flame)) == 5)
}

test "a hungry monkey sells the same spectacles for less" {
  var world = stolen_spectacles(20)
  world.monkeys[0].memory.remember(trade_of(:spectacles, 5))
  world.monkeys[0].appetite = 1
  run_until_held_by(edit world, 40, :visitor(0))
  expect world.ledger.fruit_in(:monkey(0)) == 4
}

test "a monkey that asks too much is left with a trophy, and learns nothing" {
  var world = stolen_spectacles(20)
  world.monkeys[0].memory.remember(trade_of(:spectacles, 10))
  run_until_held_by(edit world, 60, :tree(0))
  expect (world.ledger.fruit_in(:monkey(0)), world.ledger.fruit_in(:visitor(0))) == (0, 6)
  expect world.monkeys[0].memory.recall(:spectacles) == [10]
}

test "an owner with no fruit to fetch gives up" {
  var world = stolen_spectacles(0)
  run_until(edit world, 2, now => now.visitors[0].errand == :strolling)
  run_until_held_by(edit world, 10, :tree(0))
}
