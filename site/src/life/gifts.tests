// How a gift puts a visitor at ease.
import shading { vec2 }
import ../rules/helpers { trade_of }
import ../rules/kinds { Kind }
import ../rules/ledger { Holder }
import ../touches
import ./crazes
import ./market
import ./referee/meddling
import ./staging {
  add_worry, empty_terrace, run_half_a_second, run_until, run_until_held_by, stand, steal, worry_of,
}
import ./strays
import ./thieving
import ./world { World }

const spot = vec2(56, 40)

fn worries(world: World, id: Size, kinds: [Kind]) -> List<Int> {
  kinds.map(kind => worry_of(world, id, kind))
}

// Visitor 0 has each of these things, is that worried about it, and has chosen their grip.
fn worried_about(things: [(Kind, Int)]) -> World {
  var world = empty_terrace()
  for (kind, worry) in things {
    stand(edit world, 0, spot, kind)
    add_worry(edit world, 0, kind, worry)
  }

  run_half_a_second(edit world)
  world
}

fn tap(edit world: World, kind: Kind) -> Bool {
  touches.give(edit world, world.visitors[0].middle(), kind)
}

test "a balloon makes a stroller with a worry of 10 let go of their hat, but not one with 11" {
  (worry, left, grip) = each((10, 2, none), (11, 3, some(Kind.hat)))
  var world = worried_about([(:hat, worry)])
  world.visitors[0].begin(:strolling)
  for _ in 0..each(0, 1, 29) { world.step() }
  expect world.visitors[0].clutching == :hat

  expect tap(edit world, :balloon) and worries(world, 0, [:hat]) == [left]
  run_half_a_second(edit world)
  expect world.visitors[0].clutching == grip and worries(world, 0, [:hat]) == [left]
}

test "each gift takes 8 more off every worry, down to 0" {
  var world = worried_about([(:hat, 20), (:spectacles, 9), (:camera, 5)])
  for (gift, left, is_held) in [
    (Kind.balloon, [12, 1, 0], true),
    (Kind.parasol, [4, 0, 0], true),
    (Kind.crown, [0, 0, 0], false),
  ] {
    expect tap(edit world, gift)
    expect worries(world, 0, [:hat, :spectacles, :camera]) == left
    run_half_a_second(edit world)
    expect world.visitors[0].clutching == if is_held { some(Kind.hat) } else { none }
  }
}

test "a crown eases the worries from thefts that were only seen, and is then held tightly" {
  var world = worried_about([(:hat, 0)])
  add_worry(edit world, 0, :crown, 12)
  add_worry(edit world, 0, :camera, 4)
  expect tap(edit world, :crown) and worries(world, 0, [:crown, :camera, :hat]) == [4, 0, 0]
  run_half_a_second(edit world)
  expect world.visitors[0].clutching == :crown
}

test "all six gifts do the same, in a craze or not" {
  gift = each(Kind.all)
  var world = empty_terrace()
  world.visitors[0].begin(:admiring, 9999)
  for index, kind in Kind.all { add_worry(edit world, 0, kind, 9 + index) }
  if each(false, true) { crazes.start(edit world, gift) }
  expect tap(edit world, gift) and worries(world, 0, Kind.all) == [1, 2, 3, 4, 5, 6]
}

test "a gift that goes to a neighbor calms the neighbor, and a tap that gives nothing calms nobody" {
  var world = worried_about([(:hat, 9), (:balloon, 0)])
  stand(edit world, 1, spot + vec2(10, 0), :hat)
  add_worry(edit world, 1, :hat, 9)
  for is_given in [true, false] {
    expect tap(edit world, :balloon) == is_given and world.ledger.owns(1, :balloon)
    expect worries(world, 0, [:hat]) + worries(world, 1, [:hat]) == [9, 1]
  }
}

test "someone who was put at ease learns from a theft and a ransom as before" {
  var world = worried_about([(:hat, 10)])
  expect tap(edit world, :balloon)
  world.visitors[0].attachment = 0
  market.stock(edit world.ledger, :north_stall, 3)
  world.monkeys[0].memory.remember(trade_of(:hat, 3))
  world.monkeys[0].appetite = 0.5
  steal(edit world, 0, 0)
  expect worries(world, 0, [:hat]) == [5]

  run_until_held_by(edit world, 20, :visitor(0))
  expect world.ledger.fruit_in(:monkey(0)) == 3 and worries(world, 0, [:hat]) == [8]
  run_half_a_second(edit world)
  expect world.visitors[0].clutching == :hat
}

test "a gift doesn't ease the worry about a hat that's gone, wherever it is" {
  holder = each(Holder.monkey(0), :tree(0), :ground)
  var world = worried_about([(:hat, 10), (:camera, 10)])
  expect world.ledger.pass(0, :monkey(0))
  if holder != :monkey(0) { expect world.ledger.pass(0, holder) }
  expect tap(edit world, :balloon) and worries(world, 0, [:hat, :camera]) == [10, 2]
}

test "the easing that's skipped isn't made up when a hat is back, but the next gift counts" {
  var world = worried_about([(:hat, 10)])
  expect world.ledger.pass(0, :monkey(0))
  strays.drop(edit world, 0, spot, 0)
  expect tap(edit world, :balloon)
  run_until_held_by(edit world, 5, :visitor(0))
  run_half_a_second(edit world)
  expect worries(world, 0, [:hat]) == [10] and world.visitors[0].clutching == :hat
  expect tap(edit world, :parasol) and worries(world, 0, [:hat]) == [2]
}

test "a gift in mid-haggle moves no fruit, and leaves the monkeys and their terms alone" {
  var world = worried_about([(:hat, 2), (:camera, 10)])
  market.stock(edit world.ledger, :north_stall, 12)
  steal(edit world, 0, 0)
  run_until(edit world, 20, now => now.monkeys[0].task is :haggling(_))
  meddling.make_and_check(edit world, :give(world.visitors[0].middle(), :crown))
  expect worries(world, 0, [:hat, :camera]) == [5, 2]
}

test "a monkey notices when a visitor lets go" {
  var world = worried_about([(:camera, 10)])
  hat = stand(edit world, 1, spot + vec2(0, 5), :hat)
  for (kind, price) in [(Kind.camera, 8), (Kind.hat, 3), (Kind.balloon, 1)] {
    world.monkeys[0].memory.remember(trade_of(kind, price))
  }

  expect thieving.pick_target(edit world, 0) and world.monkeys[0].task == :stalking(hat)
  world.monkeys[0].begin(:resting, 9999)
  expect tap(edit world, :balloon)
  run_half_a_second(edit world)
  expect thieving.pick_target(edit world, 0) and world.monkeys[0].task == :stalking(0)
}
