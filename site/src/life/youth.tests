import ../rules/helpers { trade_of }
import ./market
import ./staging { after_theft_of, empty_terrace, run_until, run_until_held_by }

test "a youngster goes to watch an elder's trade and borrows the price, but an elder doesn't" {
  var world = after_theft_of(:camera)
  market.stock(edit world.ledger, :west_stall, 12)
  (pupil, far_pupil, onlooker) = (4, 14, 1)
  expect world.monkeys[pupil].is_young() and world.monkeys[far_pupil].is_young()
  world.monkeys[pupil].begin(:resting)
  world.monkeys[onlooker].spot = world.monkeys[0].spot + vec2(0, 3)
  run_until(edit world, 10, now => now.monkeys[pupil].task == :watching(0))
  run_until_held_by(edit world, 60, :visitor(0))

  paid = world.ledger.fruit_in(:monkey(0))
  expect world.monkeys[pupil].memory.recall(:camera) == [paid]
  expect world.monkeys[far_pupil].memory.recall(:camera) == []
  expect world.monkeys[onlooker].memory.recall(:camera) == []
}

test "a youngster of any gang learns from up to 13 away, until it's 220 seconds old" {
  (gap, age, learns) = each((12.9, 219, true), (13.1, 219, false), (12.9, 220, false))
  var world = empty_terrace()
  (kin, stranger) = (4, 14)
  expect world.monkeys[stranger].gang != world.monkeys[0].gang
  for id in 1..world.monkeys.size { world.monkeys[id].age = 300 }
  for id in [kin, stranger] {
    world.monkeys[id].body.at = world.monkeys[0].body.at + vec2(0.6, 0.8) * F32(gap)
    world.monkeys[id].age = F32(age)
  }

  show_trade(edit world, 0, trade_of(:hat, 5))
  for id, monkey in world.monkeys {
    expect monkey.memory.recall(:hat) == if learns and [kin, stranger].has(id) { [5] } else { [] }
  }
}

test "an old monkey gives way to a baby of the same gang, who knows no prices" {
  var world = empty_terrace()
  world.monkeys[7].memory.remember(trade_of(:hat, 3))
  world.monkeys[7].age = 9999
  world.monkeys[7].begin(:resting)
  run_until(edit world, 10, now => now.monkeys[7].is_young())
  expect world.monkeys[7].gang == :jacaranda and world.monkeys[7].memory.recall(:hat) == []
}
