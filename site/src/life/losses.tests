// What a visitor learns, and doesn't forget, while something of theirs is gone.
import shading { vec2 }
import ../rules/helpers { trade_of }
import ../rules/kinds { Kind }
import ../rules/ledger { Holder, Purse }
import ../rules/wariness { Wariness }
import ../touches
import ./market
import ./referee/snapshot { Snapshot }
import ./staging {
  after_theft_of, empty_terrace, lull_monkeys, run_half_a_second, run_until, run_until_held_by,
  stand, steal, worry_of,
}
import ./strays
import ./world { World }

// Monkey 0 has just taken a hat that's worth 3 to visitor 0, who had no worries.
fn stolen_hat() -> World {
  var world = after_theft_of(:hat)
  world.visitors[0].attachment = 0
  expect worry_of(world, 0, :hat) == 3
  world
}

test "a hat that was hung up is held tightly when it's back, until the fourth forgetting" {
  var world = stolen_hat()
  run_until_held_by(edit world, 10, :tree(0))
  expect worry_of(world, 0, :hat) == 6

  lull_monkeys(edit world)
  world.run(119)
  expect world.ledger.belongings[0].holder == :tree(0)
  for holder in [Holder.ground, :visitor(0)] {
    run_until_held_by(edit world, 60, holder)
    expect worry_of(world, 0, :hat) == 6
  }

  run_half_a_second(edit world)
  expect world.visitors[0].clutching == :hat
  for left in [5, 4, 3, 2] {
    run_until(edit world, 30, now => now.ticker.is_due(30 * 60))
    expect world.visitors[0].clutching == if left > 2 { some(Kind.hat) } else { none }
    expect worry_of(world, 0, :hat) == left
    world.step()
  }
}

test "a camera that's hung up after a haggle takes a worry to 20, and moves no fruit or memory" {
  var world = empty_terrace()
  camera = stand(edit world, 0, vec2(56, 40), :camera)
  (world.visitors[0].attachment, world.visitors[0].patience) = (1, 0)
  for price in [12, 3] { world.visitors[0].wariness.learn(:camera, :paid(price)) }
  world.monkeys[0].memory.remember(trade_of(:camera, 12))
  market.stock(edit world.ledger, :north_stall, 12)
  steal(edit world, 0, camera)
  expect (Int(world.worth_of(camera)), worry_of(world, 0, :camera)) == (9, 18)

  run_until(edit world, 40, now => now.monkeys[0].task is :haggling(_))
  run_until(edit world, 20, now => now.monkeys[0].task == :hanging_up(camera))
  expect worry_of(world, 0, :camera) == 18

  before = Snapshot(world)
  run_until_held_by(edit world, 10, :tree(0))
  expect worry_of(world, 0, :camera) == 20
  for purse in [Purse.visitor(0), :monkey(0), :hoard(0)] {
    expect world.ledger.fruit_in(purse) == before.ledger.fruit_in(purse)
  }

  expect world.monkeys.map(monkey => monkey.memory) == before.monkeys.map(monkey => monkey.memory)
}

test "a hanging teaches an owner who has gone home just what it's worth to them, and nobody else" {
  (kind, attachment) = (each(Kind.all), each(-1, 0, 1))
  var world = after_theft_of(kind)
  world.visitors[0].attachment = attachment
  world.visitors[0].begin(:at_home, 9999)
  stand(edit world, 1, world.monkeys[0].gang.tree + vec2(0, 5), kind)
  run_until_held_by(edit world, 10, :tree(0))
  expect [worry_of(world, 0, kind), worry_of(world, 1, kind)] == [3 + kind.worth + attachment, 0]
}

test "a clap adds no worry, whether it comes before the hanging or after it" {
  is_early = each(true, false)
  var world = stolen_hat()
  run_until(edit world, 10, now => now.monkeys[0].task == :hanging_up(0))
  if not is_early { run_until_held_by(edit world, 10, :tree(0)) }
  touches.clap(edit world, world.monkeys[0].body.at - vec2(0, 8))
  expect world.ledger.belongings[0].holder == :ground

  run_until_held_by(edit world, 20, :visitor(0))
  expect worry_of(world, 0, :hat) == if is_early { 3 } else { 6 }
}

test "a worry about a hat in a tree doesn't fade, though other worries and other people's do" {
  var world = empty_terrace()
  hat = stand(edit world, 0, vec2(56, 40), :hat)
  stand(edit world, 0, vec2(56, 40), :spectacles)
  stand(edit world, 1, vec2(61, 40), :hat)
  expect world.ledger.pass(hat, :monkey(0))
  strays.hang(edit world, hat, :flame)
  world.visitors[0].wariness = Wariness()
  world.visitors[0].wariness.learn(:hat, :paid(6))
  world.visitors[0].wariness.learn(:spectacles, :paid(4))
  world.visitors[1].wariness.learn(:hat, :paid(2))

  world.run(60)
  expect world.ledger.belongings[hat].holder == :tree(0)
  expect [worry_of(world, 0, :hat), worry_of(world, 0, :spectacles), worry_of(world, 1, :hat)]
    == [6, 2, 0]
}

test "a hat that's bought back for 2 leaves a worry of 5, though a beat fell while it was gone" {
  var world = stolen_hat()
  market.stock(edit world.ledger, :north_stall, 2)
  world.monkeys[0].memory.remember(trade_of(:hat, 2))
  world.monkeys[0].appetite = 0.6
  world.ticker.ticks = 30 * 60 - 1  // Visitor 0 forgets on each half minute.
  run_until_held_by(edit world, 29, :visitor(0))
  expect world.ledger.fruit_in(:monkey(0)) == 2
  expect worry_of(world, 0, :hat) == 5
}

test "a worry lasts while a hat lies on the grass, and the forgetting isn't made up afterward" {
  var world = stolen_hat()
  touches.clap(edit world, world.monkeys[0].body.at)
  world.visitors[0].begin(:at_home, 65)
  run_until_held_by(edit world, 120, :visitor(0))
  expect worry_of(world, 0, :hat) == 3

  lull_monkeys(edit world)
  for left in [2, 1, 0] {
    world.run(30)
    expect worry_of(world, 0, :hat) == left
  }
}
