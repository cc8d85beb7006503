// What a visitor learns, and doesn't forget, while something of theirs is gone.
import shading { vec2 }
import ../rules/helpers { trade_of }
import ../rules/kinds { Kind }
import ./market
import ./staging { after_theft_of, empty_terrace, run_until, stand }
import ./strays
import ./world { World }
import ../rules/wariness { Wariness }
import ./touches

fn worry(world: World, id: Size, kind: Kind) -> Int { world.visitors[id].wariness.worry(kind) }

// Monkey 0 has just taken a hat that's worth 3 to visitor 0, who had no worries.
fn stolen_hat() -> World {
  var world = after_theft_of(:hat)
  world.visitors[0].attachment = 0
  expect worry(world, 0, :hat) == 3
  world
}

test "a worry about a hat in a tree doesn't fade, though other worries and other people's do" {
  var world = empty_terrace()
  hat = stand(edit world, 0, vec2(56, 40), :hat)
  stand(edit world, 0, vec2(56, 40), :spectacles)
  stand(edit world, 1, vec2(61, 40), :hat)
  expect world.ledger.pass(hat, :monkey(0))
  strays.hang(edit world, hat, :flame)
  world.visitors[0].wariness = Wariness()
  world.visitors[0].wariness.learn(:hat, :paid(6))
  world.visitors[0].wariness.learn(:spectacles, :paid(4))
  world.visitors[1].wariness.learn(:hat, :paid(2))

  world.run(60)
  expect world.ledger.belongings[hat].holder == :tree(0)
  expect [worry(world, 0, :hat), worry(world, 0, :spectacles), worry(world, 1, :hat)] == [6, 2, 0]
}

test "a hat that's bought back for 2 leaves a worry of 5, though a beat fell while it was gone" {
  var world = stolen_hat()
  market.stock(edit world.ledger, :north_stall, 2)
  world.monkeys[0].memory.remember(trade_of(:hat, 2))
  world.monkeys[0].appetite = 0.6
  world.ticker.ticks = 30 * 60 - 1  // Visitor 0 forgets on each half minute.
  run_until(edit world, 29, now => now.ledger.belongings[0].holder == :visitor(0))
  expect world.ledger.fruit_in(:monkey(0)) == 2
  expect worry(world, 0, :hat) == 5
}

test "a worry lasts while a hat lies on the grass, and the forgetting isn't made up afterward" {
  var world = stolen_hat()
  touches.clap(edit world, world.monkeys[0].body.at)
  world.visitors[0].begin(:at_home, 65)
  run_until(edit world, 120, now => now.ledger.belongings[0].holder == :visitor(0))
  expect worry(world, 0, :hat) == 3

  for edit monkey in world.monkeys { monkey.begin(:resting, 9999) }
  for left in [2, 1, 0] {
    world.run(30)
    expect worry(world, 0, :hat) == left
  }
}
