test "a gang eats from its own hoard, and one that has none starves" {
  var world = World(1)  // The visitors are never stepped, so they stay at home.
  for edit monkey in world.monkeys { monkey.age = 0 }  // None is replaced by a baby.
  world.ledger.deliver(0, 100)
  _ = world.ledger.carry(:stall(0), hoard_of(:flame), 100)
  for _ in 0..60 * 60 {
    for id in 0..world.monkeys.size { step(edit world, id) }
  }

  for monkey in world.monkeys {
    expect monkey.hunger() == if monkey.gang == :flame { :full } else { :starving }
  }

  expect world.ledger.fruit_in(hoard_of(:flame)) == 100 - world.ledger.eaten
}
