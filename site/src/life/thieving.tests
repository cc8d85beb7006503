import random
import shading { vec2 }
import ../rules/helpers { trade_of }
import ./staging { after_theft_of, empty_terrace, lull_monkeys, run_until_held_by, stand, steal }

// Monkey 0 knows that a camera fetches nine fruits and a hat three, and there's one of each nearby.
fn hat_and_camera() -> World {
  var world = empty_terrace()
  world.monkeys[0].memory.remember(trade_of(:hat, 3))
  world.monkeys[0].memory.remember(trade_of(:camera, 9))
  stand(edit world, 0, vec2(60, 38), :hat)
  stand(edit world, 1, vec2(60, 42), :camera)
  world
}

test "a monkey goes for what has fetched most" {
  var world = hat_and_camera()
  expect pick_target(edit world, 0) and world.monkeys[0].task == :stalking(1)
}

test "it goes by what it remembers, and not by what a thing is really worth" (seed: u16) {
  var world = empty_terrace()
  world.rng = random.new(seed)
  world.monkeys[0].memory.remember(trade_of(:balloon, 9))
  world.monkeys[0].memory.remember(trade_of(:crown, 3))
  stand(edit world, 0, vec2(60, 40), :balloon)
  stand(edit world, 1, vec2(60, 40), :crown)
  expect pick_target(edit world, 0) and world.monkeys[0].task == :stalking(0)
}

test "it tries a novelty before a cheap hat, and a near hat before a far one" (seed: u16) {
  var world = empty_terrace()
  world.rng = random.new(seed)
  world.monkeys[0].memory.remember(trade_of(:hat, 3))
  world.monkeys[0].body.at = vec2(30, 40)
  stand(edit world, 0, vec2(85, 40), :hat)
  near = stand(edit world, 1, vec2(32, 40), :hat)
  expect pick_target(edit world, 0) and world.monkeys[0].task == :stalking(near)

  world.monkeys[0].begin(:resting)
  novelty = stand(edit world, 2, vec2(32, 40), :balloon)
  expect pick_target(edit world, 0) and world.monkeys[0].task == :stalking(novelty)
}

test "it settles for the hat once the camera is held tightly" {
  var world = hat_and_camera()
  world.visitors[1].wariness.learn(:camera, :was_robbed)
  world.run(1)
  expect world.visitors[1].clutching == :camera
  expect pick_target(edit world, 0) and world.monkeys[0].task == :stalking(0)
}

test "it leaves alone whoever is far from its tree, or is being stalked already" {
  var world = empty_terrace()
  stand(edit world, 0, vec2(150, 50), :crown)
  expect not pick_target(edit world, 0)
  stand(edit world, 1, vec2(60, 40), :hat)
  expect pick_target(edit world, 0) and not pick_target(edit world, 1)
}

test "a theft teaches the victim and those who see it, and nobody else" {
  var world = hat_and_camera()
  stand(edit world, 2, vec2(100, 60), :hat)
  steal(edit world, 0, 0)
  expect world.visitors[0].errand == :startled(0)
  expect world.visitors[..4].map(visitor => visitor.wariness.worry(:hat)) == [3, 1, 0, 0]
}

test "a thing that's held tightly is seldom taken" {
  var taken = 0
  for seed in 0..40 {
    var world = hat_and_camera()
    world.rng = random.new(seed)
    world.visitors[0].clutching = :hat
    world.monkeys[0].begin(:pouncing(0))
    pounce(edit world, 0, 0)
    if world.ledger.belongings[0].holder == :monkey(0) { taken += 1 }
  }

  expect 0 < taken < 13
}

test "a hat that isn't ransomed hangs in the tree, falls, and is fetched by its owner" {
  var world = after_theft_of(:hat)
  world.visitors[0].begin(:strolling)
  run_until_held_by(edit world, 60, :tree(0))
  lull_monkeys(edit world)
  run_until_held_by(edit world, 121, :ground)
  run_until_held_by(edit world, 60, :visitor(0))
  expect world.strays.size == 0
}

test "someone who has just been robbed is left alone for a while" {
  var world = after_theft_of(:hat)
  stand(edit world, 0, vec2(56, 40), :camera)
  expect not pick_target(edit world, 1)
  world.run(51)
  expect pick_target(edit world, 1)
}
