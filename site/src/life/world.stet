// All that there is on the terrace, and the order in which it moves.
import random { Rng }
import ../rules/ledger { Ledger }
import ./crowd
import ./lawn { Lawn }
import ./market
import ./monkey { Monkey }
import ./routes { Routes }
import ./terrace
import ./ticker { Ticker, ticks_per_second }
import ./troop
import ./visitor { Visitor, first_belongings }

const visitor_count = 58
const monkeys_per_gang = 5

// The ledger knows each visitor and monkey by their place in its list.
pub data World {
  rng: Rng,
  ticker: Ticker = Ticker {},
  ledger: Ledger = Ledger(),
  lawn: Lawn = Lawn(),
  routes: Routes,
  visitors: List<Visitor> = [],
  monkeys: List<Monkey> = [],
}

pub fn World.new(seed: Int) -> World {
  var world = World { rng: random.new(seed), routes: Routes(Lawn(), []) }
  for id in 0..visitor_count {
    world.visitors.push(Visitor(edit world.rng))
    for kind in first_belongings(edit world.rng) { _ = world.ledger.hand_out(id, kind) }
  }

  for gang in terrace.Gang.all {
    for _ in 0..monkeys_per_gang {
      world.monkeys.push(Monkey(gang, troop.spot_under(gang, edit world.rng)))
    }
  }

  for stall in terrace.stalls { market.stock(edit world.ledger, stall, market.opening_stock) }
  world
}

pub fn World.step(edit self) {
  @ticker.ticks += 1
  market.step(edit @ledger, @ticker)
  for id in 0..@visitors.size { crowd.step(edit self, id) }
  for id in 0..@monkeys.size { troop.step(edit self, id) }
  if @ticker.is_due(ticks_per_second / 2) { @lawn.regrow(0.5) }
  if @ticker.is_due(ticks_per_second / 2, offset: 7) { @routes.reconsider(@lawn, []) }
}

pub fn World.run(edit self, seconds: Int) {
  for _ in 0..seconds * ticks_per_second { @step() }
}
