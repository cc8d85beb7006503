import ./staging { after_theft_of, empty_terrace, longest_errand, run_until, stand }

test "every visitor comes, sees the sights and goes home, and nobody wades in the pond" {
  var world = World(1), admirers = Set<Int>(), leavers = Set<Int>()
  for _ in 0..420 {
    world.run(1)
    for id, visitor in world.visitors {
      expect not terrace.is_blocked(visitor.body.at)
      if visitor.errand == :admiring { _ = admirers.add(id) }
      if visitor.errand == :at_home and admirers.has(id) { _ = leavers.add(id) }
    }
  }

  expect leavers.size == world.visitors.size
}

test "the crowd wears paths, and leaves most of the grass alone" {
  var world = World(2)
  world.run(120)
  wear = world.lawn.wear.values
  expect wear.size / 20 < wear.count(worn => worn > 0.5) < wear.size / 3
}

// Two streams once locked against the hedge, where a gang's territory squeezed them.
test "nobody is ever stuck on the way somewhere" {
  set_time_limit(2m)
  var world = World(each(1, 2, 3))
  for _ in 0..420 {
    world.run(1)
    expect world.visitors.all(visitor => visitor.wait > -longest_errand)
  }
}

test "a bystander steps back from a thief who's waiting for a ransom" {
  var world = after_theft_of(:hat)
  market.stock(edit world.ledger, :east_stall, 3)
  run_until(edit world, 10, now => now.monkeys[0].task is :waiting(_))
  stand(edit world, 1, world.monkeys[0].body.at + vec2(1, 3), :camera)
  world.run(3)
  expect distance(world.visitors[1].body.at, world.monkeys[0].body.at) > 7
}

test "everyone forgets one point of a worry each half minute, at home or out, and then lets go" {
  var world = empty_terrace()
  for id in 0..10 { stand(edit world, id, vec2(F32(id) * 5 + 60, 30), :hat) }
  for edit visitor in world.visitors { visitor.wariness.learn(:hat, :paid(7)) }

  for worry in [6, 5, 4, 3, 2, 1, 0, 0] {
    world.run(30)
    expect world.visitors.all(visitor => visitor.wariness.worry(:hat) == worry)
    holding = world.visitors.count(visitor => visitor.clutching == :hat)
    expect holding == if worry >= 3 { 10 } else { 0 }
  }
}
