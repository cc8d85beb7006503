import ../life/crazes
import ../life/staging { empty_terrace }
import ../rules/helpers { trade_of }

// Moves the clock to a second of the world's time, in a tick of its own.
fn jump_to(edit world: World, second: Int) {
  world.ticker.ticks = second * 60 - 1
  world.step()
}

fn line_in_seconds(world: World, kind: Kind) -> List<(Int, Int)> {
  Plot.of(world, kind).line.map(level => (level.from / 60, Int(level.worth)))
}

test "the line steps up by 6, to 12 at most, during just its own kind's crazes" {
  var world = empty_terrace()
  for (second, kind) in [(100, Kind.crown), (150, Kind.hat)] {
    jump_to(edit world, second)
    crazes.start(edit world, kind)
  }

  jump_to(edit world, 200)
  crazes.end(edit world)
  for second in [560, 600] { jump_to(edit world, second) }
  expect line_in_seconds(world, :crown) == [(-600, 11), (100, 12), (150, 11)]
  expect line_in_seconds(world, :hat) == [(-600, 3), (150, 9), (200, 3), (560, 9)]
  expect line_in_seconds(world, :camera) == [(-600, 8)]
  expect Kind.all.filter(kind => Plot.of(world, kind).is_in_a_craze) == [:hat]

  // The first craze for hats is now half off the chart.
  for second in [860, 1375] { jump_to(edit world, second) }
  expect line_in_seconds(world, :crown) == [(175, 11)]
  expect line_in_seconds(world, :hat) == [(175, 9), (200, 3), (560, 9), (860, 3)]
}

test "the line doesn't dip for a craze that's ended and started again during a pause" {
  var world = empty_terrace()
  for second in [100, 150, 150] {
    jump_to(edit world, second)
    crazes.start(edit world, :hat)
  }

  expect line_in_seconds(world, :hat) == [(-1050, 3), (100, 9), (150, 9)]
}

test "the sentence counts just this kind's marks, and its latest price is one that was paid" {
  var world = empty_terrace()
  world.history.add_ransom(0, trade_of(:camera, 8), :flame)
  expect Plot.of(world, :hat).sentence() == "There have been no ransoms, and 0 failed haggles."
  world.history.add_failure(0, :hat, 11)
  expect Plot.of(world, :hat).sentence() == "There have been no ransoms, and 1 failed haggle."
  world.history.add_ransom(0, trade_of(:hat, 1), :flame)
  expect Plot.of(world, :hat).sentence()
    == "1 ransom, the latest for 1 banana, and 1 failed haggle."
  for price in [7, 5] { world.history.add_ransom(0, trade_of(:hat, price), :cassia) }
  world.history.add_failure(0, :hat, 12)
  expect Plot.of(world, :hat).sentence()
    == "3 ransoms, the latest for 5 bananas, and 2 failed haggles."
}
