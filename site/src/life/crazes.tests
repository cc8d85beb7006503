// When crazes come and go, and what they do to the worth of things.
import shading { vec2 }
import ../rules/helpers { trade_of }
import ../rules/kinds { Price }
import ../session
import ../touches
import ./history { Outcome }
import ./market
import ./ransom { Talks }
import ./staging { empty_terrace, lull_monkeys, run_until_held_by, stand, steal, worry_of }
import ./terrace

// Visitor 0 has a hat, item 0, that's usually worth 3 to them. They'll repeat an offer twice.
fn hat_for_monkey_that_remembers(price: Price) -> World {
  var world = empty_terrace()
  stand(edit world, 0, vec2(56, 40), :hat)
  (world.visitors[0].attachment, world.visitors[0].patience) = (0, 2)
  for _ in 0..3 { world.monkeys[0].memory.remember(trade_of(:hat, price)) }
  world
}

// Brings plenty of fruit, and runs until monkey 0 opens a haggle with this appetite.
fn open_haggle(edit world: World, appetite: F32) -> Talks {
  market.stock(edit world.ledger, :north_stall, 36)
  for _ in 0..40 * 60 {
    world.monkeys[0].appetite = appetite
    world.step()
    if world.monkeys[0].task is :haggling(talks) { return talks }
  }

  panic("the owner never came")
}

fn pocket(world: World) -> Int { world.ledger.fruit_in(:visitor(0)) }
fn appraisal(world: World) -> (Int, Bool) { (world.worth_of(0), world.is_prized(0)) }

fn marks(world: World) -> List<(Kind, Price, Outcome)> {
  world.history.marks.map(mark => (mark.kind, mark.price, mark.outcome))
}

test "in a craze, a monkey asks what it always did, and the owner opens higher" {
  var world = hat_for_monkey_that_remembers(3)
  start(edit world, :hat)
  expect world.worth_of(0) == 9
  steal(edit world, 0, 0)
  talks = open_haggle(edit world, 0)
  expect (Int(talks.demand.asking), pocket(world)) == (5, 9) and talks.haggle.offers == [5]

  run_until_held_by(edit world, 5, :visitor(0))
  expect (pocket(world), worry_of(world, 0, :hat)) == (4, 8)
  expect world.monkeys[0].memory.recall(:hat) == [3, 3, 5]
  expect marks(world) == [(:hat, 5, :ransom(:flame))]
}

test "after a craze, a full monkey asks too much, hangs the hat up and learns nothing" {
  var world = hat_for_monkey_that_remembers(9)
  steal(edit world, 0, 0)
  talks = open_haggle(edit world, 0)
  expect talks.demand.asking == 11 and talks.haggle.offers == [2, 3, 3, 3]

  run_until_held_by(edit world, 20, :tree(0))
  expect worry_of(world, 0, :hat) == 6 and world.monkeys[0].memory.recall(:hat) == [9, 9, 9]
  expect marks(world) == [(:hat, 11, :failure)]
}

test "after a craze, a starving monkey takes the fourth offer, and begins to unlearn" {
  var world = hat_for_monkey_that_remembers(9)
  steal(edit world, 0, 0)
  talks = open_haggle(edit world, 1)
  expect talks.demand.asking == 8 and talks.haggle.offers == [2, 3, 3, 3]

  run_until_held_by(edit world, 10, :visitor(0))
  expect world.monkeys[0].memory.recall(:hat) == [9, 9, 3]
  expect marks(world) == [(:hat, 3, :ransom(:flame))]
}

fn hat_stolen_as_its_craze_ends() -> World {
  var world = hat_for_monkey_that_remembers(3)
  start(edit world, :hat)
  steal(edit world, 0, 0)
  expect world.monkeys[0].task == :fleeing(0)
  end(edit world)
  world
}

test "a hat that was snatched in a craze is bought back as if the craze were still on" {
  var world = hat_stolen_as_its_craze_ends()
  expect open_haggle(edit world, 0).offer() == 5 and pocket(world) == 9
  run_until_held_by(edit world, 5, :visitor(0))
  expect appraisal(world) == (3, false)
}

test "it keeps that worth in the tree and on the grass, and not for its next theft" {
  var world = hat_stolen_as_its_craze_ends()
  expect worry_of(world, 0, :hat) == 3
  run_until_held_by(edit world, 10, :tree(0))
  expect worry_of(world, 0, :hat) == 12 and appraisal(world) == (9, true)

  lull_monkeys(edit world)
  run_until_held_by(edit world, 121, :ground)
  expect appraisal(world) == (9, true)
  run_until_held_by(edit world, 60, :visitor(0))
  expect appraisal(world) == (3, false)

  world.visitors[0].begin(:admiring, 9999)
  steal(edit world, 0, 0)
  expect appraisal(world) == (3, false)
}

test "a hat that's snatched just before a craze joins it only once it's back" {
  var world = hat_for_monkey_that_remembers(1)
  steal(edit world, 0, 0)
  start(edit world, :hat)
  expect open_haggle(edit world, 0).offer() == 2 and appraisal(world) == (3, false)
  run_until_held_by(edit world, 5, :visitor(0))
  expect appraisal(world) == (9, true)
}

test "a craze adds 6, up to 12, to just its own kind, even to a gift or for someone at home" {
  var world = empty_terrace()
  for kind in [Kind.camera, :spectacles] { stand(edit world, 0, vec2(56, 40), kind) }
  world.visitors[0].attachment = -1
  start(edit world, :camera)
  expect [world.worth_of(0), world.worth_of(1)] == [12, 5]

  start(edit world, :balloon)
  expect touches.give(edit world, vec2(56, 37), :balloon)
  world.visitors[0].begin(:at_home, 9999)
  expect [world.worth_of(0), world.worth_of(1), world.worth_of(2)] == [7, 5, 7]
}

// Runs just the clock and the crazes until a given second, and returns each change with its tick.
fn changes_until(edit world: World, second: Int) -> List<(Int, Kind?)> {
  var changes = List<(Int, Kind?)>()
  while world.ticker.ticks < second * 60 {
    was = world.fashion.craze?.kind
    world.ticker.ticks += 1
    step(edit world)
    if world.fashion.craze?.kind != was {
      changes.push((world.ticker.ticks, world.fashion.craze?.kind))
    }
  }

  changes
}

test "left alone, the town has crazes for hats, spectacles, parasols and hats again" {
  var world = empty_terrace()
  expect changes_until(edit world, 2400) == [
    (360 * 60, :hat),
    (660 * 60, none),
    (1020 * 60, :spectacles),
    (1320 * 60, none),
    (1680 * 60, :parasol),
    (1980 * 60, none),
    (2340 * 60, :hat),
  ]
}

test "the viewer's crazes put off the town's, and don't move its order on" {
  var world = empty_terrace()
  for (second, kind) in [(100, Kind.crown), (150, Kind.hat)] {
    expect changes_until(edit world, second) == []
    start(edit world, kind)
    expect world.fashion.favors(kind)
  }

  // The second time, there's nothing to end.
  for second in [200, 300] {
    expect changes_until(edit world, second) == []
    end(edit world)
  }

  expect changes_until(edit world, 600) == [(560 * 60, :hat)]
  end(edit world)
  expect changes_until(edit world, 1000) == [(960 * 60, :spectacles)]
}

// Plays until a given second, and returns the mean of the monkeys' going rates for hats.
fn hats_rate_at(edit world: World, second: Int, has_crates: Bool) -> F64 {
  while world.ticker.ticks < second * 60 {
    if has_crates {
      for stall in terrace.stalls { _ = touches.stock(edit world, stall.counter()) }
    }

    world.run(5)
  }

  rates = world.monkeys.filter_map(monkey => monkey.memory.going_rate(:hat))
  F64(rates.sum()) / F64(rates.size)
}

fn failed_hats(world: World, from: Int, until: Int) -> Int {
  world.history.marks.count(
    mark => mark.kind == :hat and mark.outcome == :failure and from * 60 <= mark.at < until * 60
  )
}

test "in the page's world, the monkeys learn a craze and unlearn it, and learn more with crates" {
  set_time_limit(5m)
  var world = World(session.seed), unstocked = World(session.seed)
  expect hats_rate_at(edit world, 360, true) < 4.0
  peak = hats_rate_at(edit world, 660, true)
  expect peak > 6.5 and hats_rate_at(edit unstocked, 660, false) < peak
  expect hats_rate_at(edit world, 1260, true) < 4.5
  expect failed_hats(world, 660, 960) > failed_hats(world, 60, 360)
}
