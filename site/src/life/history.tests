import ../touches
import ./market
import ./staging { after_theft_of, run_until, run_until_held_by }

test "a ransom is kept for twenty minutes, even when its seller has retired" {
  var world = after_theft_of(:hat)
  market.stock(edit world.ledger, :north_stall, 1)
  run_until(edit world, 40, now => now.monkeys[0].task is :haggling(_))
  while world.history.marks.is_empty() {
    world.ticker.ticks = 100 * 60 - 1
    world.step()
  }

  world.visitors[0].begin(:at_home, 9999)
  world.monkeys[0].age = 9999
  run_until(edit world, 30, now => now.monkeys[0].is_young())
  world.ticker.ticks = 1289 * 60
  world.run(1)
  expect world.history.marks
    == [Mark { at: 100 * 60, kind: :hat, price: 1, outcome: :ransom(:flame) }]
  world.run(20)
  expect world.history.marks == []
}

test "a haggle that's broken up by a clap leaves no mark, and nor does a thing that nobody came for" {
  var world = after_theft_of(:hat)
  if each(true, false) {
    market.stock(edit world.ledger, :north_stall, 3)
    run_until(edit world, 40, now => now.monkeys[0].task is :haggling(_))
    touches.clap(edit world, world.monkeys[0].body.at)
    run_until_held_by(edit world, 20, :visitor(0))
  } else {
    run_until_held_by(edit world, 20, :tree(0))
  }

  expect world.history.marks == []
}

test "a craze is kept until all of it is twenty minutes old, unless it took no time" {
  var history = History()
  history.add_craze(Craze { kind: :crown, from: 60, until: 60 })
  history.add_craze(Craze { kind: :hat, from: 60, until: 120 })
  history.forget_the_old(1201 * 60)
  expect history.crazes.map(craze => craze.kind) == [:hat]
  history.forget_the_old(1202 * 60)
  expect history.crazes == []
}
