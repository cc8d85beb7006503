// How a stolen belonging is bought back. The monkey sits and waits while the owner fetches fruit,
// and then they haggle.
import shading { vec2 }
import ../rules/haggle { Budget, Demand, Haggle }
import ../rules/kinds { Price }
import ./crowd
import ./market
import ./monkey { Monkey }
import ./terrace { Place, distance }
import ./troop
import ./world { World }
import ./youth

pub const seconds_to_wait: F32 = 40
const seconds_per_offer: F32 = 1.1

// They keep just out of each other's reach.
const gap: F32 = 5.5

// A haggle that's being acted out, one offer at a time.
pub data Talks { item: Size, demand: Demand, haggle: Haggle, turn: Size = 0 }

pub fn Talks.offer(self) -> Price { @haggle.offers[@turn] }
pub fn Talks.refusals_left(self) -> Int { @demand.refusals_left(@turn, @offer()) }

// ## The owner's side

// Runs for fruit if they haven't enough, and otherwise to the thief.
pub fn set_out(edit world: World, id: Size, item: Size) {
  (at, pocket) = (world.visitors[id].body.at, world.ledger.fruit_in(:visitor(id)))
  stocked = terrace.stalls.filter(stall => world.ledger.fruit_in(market.purse_of(stall)) > 0)
  nearest = stocked.min_by(stall => distance(stall.at, at))
  if pocket < world.worth_of(item) and nearest is some(stall) {
    world.visitors[id].begin(:fetching_fruit(item, stall))
  } else {
    world.visitors[id].begin(if pocket > 0 { :pleading(item) } else { :strolling })
  }
}

pub fn fetch_fruit(edit world: World, id: Size, item: Size, stall: Place) {
  if ransomer_of(world, item) is none { return world.visitors[id].begin(:strolling) }
  if not crowd.travel(edit world, id, stall, stall.at, crowd.hurry) { return }

  crowd.buy(edit world, id, stall, world.worth_of(item))
  if world.ledger.fruit_in(:visitor(id)) > 0 {
    world.visitors[id].begin(:pleading(item))
  } else {
    set_out(edit world, id, item)
  }
}

pub fn plead(edit world: World, id: Size, item: Size) {
  thief = ransomer_of(world, item) else return world.visitors[id].begin(:strolling)
  monkey = world.monkeys[thief]
  edit body = world.visitors[id].body
  if body.approach(monkey.spot + vec2(owners_side(monkey) * gap, 0), crowd.hurry) {
    body.face(monkey.spot)
  }
}

// An owner stands on the side of the thief that's away from its tree.
pub fn owners_side(thief: Monkey) -> F32 {
  if thief.spot.x < thief.gang.tree.x { -1 } else { 1 }
}

// The monkey that has this belonging and is still willing to trade it.
fn ransomer_of(world: World, item: Size) -> Size? {
  :monkey(id) = world.ledger.belongings[item].holder else return none
  if world.monkeys[id].is_trading() { id } else { none }
}

// ## The monkey's side

pub fn wait_for_owner(edit world: World, id: Size, item: Size) {
  owner = world.visitors[world.owner_of(item)]
  edit monkey = world.monkeys[id]
  monkey.body.stand()
  monkey.body.face(owner.body.at)
  is_near = distance(owner.body.at, monkey.spot) < gap + 1 and owner.body.speed() < 2
  if owner.errand == :pleading(item) and is_near {
    open_talks(edit world, id, item)
  } else if monkey.wait <= 0 or not owner.is_after(item) {
    monkey.begin(:hanging_up(item))
  }
}

fn open_talks(edit world: World, id: Size, item: Size) {
  (owner, kind) = (world.owner_of(item), world.kind_of(item))
  limit = min(world.worth_of(item), world.ledger.fruit_in(:visitor(owner)))
  budget = Budget { limit, patience: world.visitors[owner].patience }

  edit monkey = world.monkeys[id]
  demand = monkey.demand_for(kind)
  monkey.begin(
    :haggling(Talks { item, demand, haggle: Haggle(demand, budget) }),
    seconds_per_offer * 1.5,
  )
}

pub fn bargain(edit world: World, id: Size, take talks: Talks) {
  if world.monkeys[id].wait > 0 { return }

  if talks.turn + 1 < talks.haggle.offers.size {
    talks.turn += 1
    world.monkeys[id].begin(:haggling(talks), seconds_per_offer)
  } else if talks.haggle.is_deal {
    settle(edit world, id, talks.item, talks.offer())
  } else {
    world.history.add_failure(world.ticker.ticks, world.kind_of(talks.item), talks.demand.asking)
    world.announce(:refused(id, talks.item, talks.offer()), world.monkeys[id].body.at)
    world.monkeys[id].begin(:hanging_up(talks.item))
  }
}

fn settle(edit world: World, id: Size, item: Size, price: Price) {
  trade = world.ledger.exchange(item, id, price) else panic("the owner offered what they had")
  world.monkeys[id].memory.remember(trade)
  world.monkeys[id].begin(:bringing_fruit, 1)
  world.renown[Int(world.monkeys[id].gang)].add(price)
  world.history.add_ransom(world.ticker.ticks, trade, world.monkeys[id].gang)
  world.announce(:ransomed(id, item, price), world.monkeys[id].body.at)
  youth.show_trade(edit world, id, trade)

  edit owner = world.visitors[world.owner_of(item)]
  owner.wariness.learn(trade.kind, :paid(price))
  owner.begin(:relieved, 1.2)
}

pub fn bring_fruit(edit world: World, id: Size) {
  edit monkey = world.monkeys[id]
  if monkey.wait > 0 or not monkey.body.approach(monkey.gang.tree + vec2(0, 4), troop.amble) {
    return
  }

  _ = world.ledger.carry(
    :monkey(id),
    troop.hoard_of(monkey.gang),
    world.ledger.fruit_in(:monkey(id)),
  )
  troop.go_home(edit world, id)
}
